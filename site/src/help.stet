// How the game works, and the way to start it again.
import icons { Icon }
import ./game
import ./overlay { Overlay }
import ./rules/season { Season }

pub view HelpButton() {
  <button
    class="icon"
    aria-label="How it works"
    data-tip="How it works"
    on.click={overlay.open(:help)}
  >
    <Icon name={icons.circle_question_mark}/>
  </button>
  if overlay.shown == :help {
    <Overlay title="How it works">
      <Guide/>
      <footer>
        <button class="ghost" on.click={await game.ask_to_start_over()}>"Start over"</button>
        <button class="primary" on.click={overlay.close()}>"Back to the tank"</button>
      </footer>
    </Overlay>
  }
}

view Guide() {
  <div class="guide">
    <p>
      "Decorator crabs fasten living reef to tiny hooks on their shells. This one has nine hooks, and firm opinions."
    </p>
    <h3>"You offer, and she chooses"</h3>
    <p>
      "She likes cover that matches the scenery, and a sting when there’s danger. She dislikes weight, and drag in a current. "
      "With no room left, she’ll trade a piece only for one that she ranks higher."
    </p>
    <h3>"Her outfit is alive"</h3>
    <p>
      "By day, pieces grow if they get the light and current that they like, and fade if they don’t. "
      "Big ones crowd their neighbors and bud onto nearby hooks. Near her weight limit, she trims the ones that she likes least."
    </p>
    <h3>"You arrange the tank"</h3>
    <p>
      "She spends the day in the spot that appeals most to her and her passengers. "
      "Move the lamp, change the pump, or drag the cards under the tank to move the scenery, and her fashion will follow."
    </p>
    <h3>"Every third morning, she molts"</h3>
    <p>
      "At 09:00 she makes for her favorite spot. If she hasn’t begun by 11:00, she molts in the spot that she’s in. "
      "Her soft new shell bears only half her usual load, so she carries over her favorites first. "
      "The album shows her first 30 molts and her latest 30, every clipping’s descendants, and nine rosettes to win."
    </p>
    <h3>"Fashion follows the seasons"</h3>
    <p>
      "Each lasts six days. A piece that’s in season hides her anywhere, as if it matched the scenery. "
      "One that’s out of season fades while she wears it, whatever its light and current. "
      "From day 7, a wild clipping drifts in at 06:00 on each season’s first day, unless the sand is full."
    </p>
    <ul class="seasons">
      for it in Season.all {
        <li>
          "{it.label}: {it.in_season.name} is in, {it.out_of_season.name} is out, and {it.wild_clipping.label.lower_ascii()} drifts in."
        </li>
      }
    </ul>
    <h3>"A ribbon keeps a favorite"</h3>
    <p>
      "You have four. Tie one on any living piece, from its story or its page in the album. "
      "It never sways her, but a piece that would be lost goes to a jar in the nursery instead. "
      "It grows there by day, up to size 60, until you offer it again as you would a clipping. "
      "Untying a piece that’s in a jar releases it for good."
    </p>
    <h3>"A cutting gives it an heir"</h3>
    <p>
      "Take one from a piece that she wears, in its story or on its page in the album. "
      "The piece has to be size 45 or more, and loses 15. "
      "Its child starts in a jar at size 15, with a ribbon of its own, to raise and offer later. "
      "So you need an empty jar and a spare ribbon, and can’t take one during a molt."
    </p>
  </div>
}
