// The shelf of jars, where pieces with ribbons wait to be offered again.
import browser
import ./art/jar
import ./art/pen
import ./game
import ./hand { hand }
import ./ribbon { RibbonButton, RibbonMark }
import ./rules/biography
import ./rules/piece { Piece }
import ./rules/wardrobe { jar_count, ribbon_count }
import ./season_mark { SeasonMark }

live jarred = game.world.wardrobe.in_jars()
live ribbons_tied = game.world.wardrobe.ribboned().size

pub view Nursery(offering: hand) {
  // The focus comes here when a piece leaves its jar.
  <section class="nursery" aria-labelledby="nursery-title" tabindex="-1">
    <header>
      <h2 id="nursery-title">"The nursery"</h2>
      <p class="muted">
        <span class="tally">"{@ribbons_tied} of {ribbon_count} ribbons tied."</span>
        if @jarred.is_empty() {
          " A piece with a ribbon comes here instead of being lost."
        } else {
          " Click a jar, or drag it in, to offer its piece again."
        }
      </p>
    </header>
    <ul class="shelf" on.touchmove={if offering.is_lifted { event.prevent_default() }}>
      for piece in @jarred { <Jar piece={piece} offering={offering}/> }
      for _ in @jarred.size..jar_count {
        <li class="jar vacant">
          <div class="glass"><Glass content={none}/></div><p>"Empty jar"</p>
        </li>
      }
    </ul>
  </section>
}

view Jar(piece: Piece, offering: hand) {
  <li class="jar">
    <button
      class="plain glass"
      aria-label="Offer {piece.origin.name} again"
      aria-describedby="season-of-piece-{piece.id}"
      on.pointerdown={offering.press(:from_jar(piece.id), event)}
      on.click={offering.click(:from_jar(piece.id), event)}
    >
      <Glass content={piece}/>
      <SeasonMark id="season-of-piece-{piece.id}" species={piece.origin.species}/>
    </button>
    <strong><span class="jar-name">{piece.origin.name}</span>" "<RibbonMark id={piece.id}/></strong>
    <span class="jar-size">"{piece.origin.species.label}, size {piece.size}"</span>
    <p class="jar-story">{biography.history(piece, game.world.wardrobe.pieces, game.world.now)}</p>
    <RibbonButton piece={piece}/>
  </li>
}

view Glass(content: Piece?) {
  var canvas: HTMLCanvasElement? = none

  task paint {
    restart on @canvas, content

    jar.draw(pen.for_canvas(@canvas else return, jar.width) else return, content)
  }

  <canvas width="192" height="240" aria-hidden="true" on.mount={@canvas = element}></canvas>
}
