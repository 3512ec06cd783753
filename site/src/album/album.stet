// The fashion album, and the button that opens it.
import icons { Icon }
import widgets/tabs
import ../game
import ../overlay { Overlay }
import ./awards { Awards }
import ./diary { Diary }
import ./families { Families }
import ./molts { Molts }

table Chapter | label: Str {
  molts       | "Molts"
  families    | "Families"
  rosettes    | "Rosettes"
  diary       | "Diary"
}

pub view AlbumButton() {
  var chapter = Chapter.molts

  <button class="primary" on.click={overlay.open(:album)}>
    <Icon name={icons.book_heart}/>"Album"
  </button>
  if overlay.shown == :album {
    <Overlay title="Her fashion album" is_wide>
      <tabs.Tabs
        id="chapters"
        aria-label="Chapters"
        items={Chapter.all}
        selected={@chapter}
        on.select={@chapter = value}
      >
        view label(it) { {it.label} }
      </tabs.Tabs>
      <tabs.Panel id="chapters">
        match @chapter {
          :molts => <Molts/>
          :families => <Families key={game.world.seed}/>
          :rosettes => <Awards/>
          :diary => <Diary/>
        }
      </tabs.Panel>
    </Overlay>
  }
}
