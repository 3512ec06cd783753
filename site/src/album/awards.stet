// Every rosette, with the look that won it or else what it takes.
import icons { Icon }
import ../game
import ../rules/clock
import ../rules/rosettes { Rosette }
import ./polaroid { Polaroid }

pub view Awards() {
  <p class="tally muted">"She has won {game.world.album.awards.size} of {Rosette.all.size}."</p>
  <div class="awards">
    for rosette in Rosette.all {
      award = game.world.album.award_for(rosette)
      <article class="award" class.won={award is not none}>
        if award is some(won) {
          <Polaroid look={won.look} caption="Day {clock.day(won.at)}"/>
        } else {
          <div class="blank"><Icon name={icons.award}/>"Not won yet"</div>
        }
        <h3>{rosette.label}</h3>
        <p class="muted">{rosette.goal}</p>
      </article>
    }
  </div>
}
