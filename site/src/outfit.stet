// What she's wearing, in the order that she ranks it.
import fields
import extra/data_table
import ./cutting { CuttingButton }
import ./game
import ./photo { Photo }
import ./ribbon { RibbonButton, RibbonMark }
import ./rules/biography
import ./rules/comfort { Mood }
import ./rules/piece { Piece, PieceId, grams_text }
import ./rules/species { Species }
import ./rules/taste
import ./swatch { Swatch }

data Ranking {
  id: PieceId,
  name: Text,
  species: Species,
  has_ribbon: Bool,
  mood: Mood?,
  cover: Int,
  protection: Int,
  burden: Int,
  score: Int,
}

Ranking is fields.Fields

live around = game.world.around()
live daylight = game.world.daylight()
live look = game.world.look()

// While she picks over her old shell, what's on it is ranked too.
live candidates =
  game.world.wardrobe.pieces.filter(piece => piece.place is :hook(_) | :old_shell(_))

live rankings = taste.ranked(@candidates, @around).map(piece => ranking_of(piece))

fn ranking_of(piece: Piece) -> Ranking {
  appraisal = taste.appraise(piece.origin.species, piece.size, @around)
  Ranking {
    id: piece.id,
    name: piece.origin.name,
    species: piece.origin.species,
    has_ribbon: piece.has_ribbon,
    mood: if piece.is_worn() { comfort.mood_of(piece, @look.pieces, @daylight) } else { none },
    cover: appraisal.cover,
    protection: appraisal.protection,
    burden: appraisal.burden,
    score: appraisal.score(),
  }
}

pub view Outfit() {
  var chosen_id: PieceId? = none
  live chosen = @candidates.first_where(piece => piece.id == @chosen_id)

  // The focus comes here if it's in the story of a piece that she loses.
  <section class="panel outfit" aria-labelledby="outfit-title" tabindex="-1">
    <header>
      <h2 id="outfit-title">"Her outfit"</h2>
      <p class="look-title">"“{@look.title()}”"</p>
    </header>
    <Photo look={@look} featured={if @chosen is some(piece) { [piece.id] } else { [] }}/>
    <Load/>
    <Rankings chosen_id={edit @chosen_id}/>
    if @chosen is some(piece) {
      <Story piece={piece}/>
    } else if not @rankings.is_empty() {
      <p class="hint muted">
        "Her score is cover + protection − burden, where she is now. Click a name for its story, and to tie a ribbon or take a cutting."
      </p>
    }
  </section>
}

view Load() {
  live load = game.world.wardrobe.load()
  live limit = game.world.wardrobe.limit()

  <div class="load">
    <meter aria-label="Load" min="0" max={@limit} value={@load}></meter>
    <span>
      "{grams_text(@load)} of {grams_text(@limit)}"
      if @look.is_soft { ", while she’s soft" }
    </span>
  </div>
}

view Rankings(edit chosen_id: PieceId?) {
  live columns = [
    ("name", "Piece"), ("cover", "Cover"), ("protection", "Protection"), ("burden", "Burden"),
    ("score", "Score"),
  ].map(((field, label)) => data_table.column(field, label, sortable: false))
  live table = data_table.table(@rankings, row => "{row.id}", @columns)

  <data_table.Table
    table={@table}
    class="rankings"
    label="Her ranking"
    cards={false}
    empty="She’s bare. Offer her a clipping!"
  >
    view cell(row, field) {
      if field == "name" {
        <button
          class="plain piece"
          aria-label={row.name}
          aria-description={if row.has_ribbon { "With a ribbon" } else { none }}
          aria-pressed={@chosen_id == row.id}
          on.click={@chosen_id = if @chosen_id == row.id { none } else { row.id }}
        >
          <Swatch species={row.species}/>
          <span class="name">{row.name}</span>
          <RibbonMark id={row.id}/>
          <small class.thriving={row.mood == :thriving} class.fading={row.mood == :fading}>
            {row.mood?.label else "old shell"}
          </small>
        </button>
      } else {
        "{@table.cell_text(row, field)}"
      }
    }
  </data_table.Table>
}

view Story(piece: Piece) {
  <div class="story">
    <RibbonMark id={piece.id}/>
    <strong>
      "{piece.title()}, size {piece.size}, {grams_text(piece.weight())}, {biography.whereabouts(piece)}"
    </strong>
    <p>
      {biography.history(piece, game.world.wardrobe.pieces, game.world.now)}
      if piece.hook() is some(hook) {
        gets = comfort.exposure(hook, piece.size, @look.pieces, @daylight)
        " By day it gets {gets.light} light and {gets.current} current here. "
        {biography.wishes(piece.origin.species, gets, @daylight.season)}
      }
    </p>
    <div class="row"><RibbonButton piece={piece}/><CuttingButton piece={piece}/></div>
  </div>
}
