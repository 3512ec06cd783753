// A page for each molt, with her look before it and what she carried over.
import ../game
import ../ribbon { RibbonMark }
import ../rules/album { MoltPage }
import ../rules/clock
import ../rules/piece { Piece }
import ../swatch { Swatch }
import ./polaroid { Polaroid }

pub view Molts() {
  if game.world.album.molts.is_empty() {
    <div class="molt">
      <Polaroid look={game.world.look()} caption="Today"/>
      <p class="muted">
        "She hasn’t molted yet. When she does, you’ll find her outfit here, beside the favorites that she carried over."
      </p>
    </div>
  }

  for page in game.world.album.molts.reversed() {
    <Molt page={page}/>
    if game.world.album.missing_before(page) is some(line) { <p class="missing muted">{line}</p> }
  }
}

view Molt(page: MoltPage) {
  <article class="molt">
    <Polaroid look={page.before} caption="Before"/>
    if page.after is some(after) { <Polaroid look={after} caption="After"/> }
    <div class="notes">
      <h3>"Molt {page.number} " <small class="muted">{clock.date_text(page.at)}</small></h3>
      if page.after is none {
        <p class="muted">"She’s still picking over her old shell."</p>
      } else {
        <div class="carried"><Pieces title="Carried over" pieces={page.carried_over()}/></div>
        if not page.saved.is_empty() {
          <div class="saved">
            <Pieces title="Saved in the nursery" pieces={page.saved_in_nursery()}/>
          </div>
        }
        <div class="left"><Pieces title="Left behind" pieces={page.left_behind()}/></div>
      }
    </div>
  </article>
}

view Pieces(title: Str, pieces: List<Piece>) {
  <h4>{title}</h4>
  <ul>
    for piece in pieces {
      <li>
        <Swatch species={piece.origin.species}/>{piece.origin.name}<RibbonMark id={piece.id}/>
      </li>
    }
  </ul>
  if pieces.is_empty() { <p class="muted">"Nothing."</p> }
}
