// What has happened lately, with the newest first.
import ../game
import ../rules/clock

pub view Diary() {
  <ol class="list diary">
    for i, entry in game.world.diary.reversed() key i {
      <li>
        <div>{entry.news.sentence(game.world.wardrobe.pieces)}</div>
        <small class="muted">{clock.date_text(entry.at)}</small>
      </li>
    }
  </ol>
}
