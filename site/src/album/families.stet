// The family tree of every clipping, and the photos in which a chosen family appears.
import extra/tree_view
import extra/viewers/trees
import ../cutting { CuttingButton }
import ../game
import ../ribbon { RibbonButton, RibbonMark }
import ../rules/biography
import ../rules/clock
import ../rules/family
import ../rules/piece { Piece }
import ../swatch { Swatch }
import ./polaroid { Polaroid }

live pieces = game.world.wardrobe.pieces

fn piece_for(row_id: Str) -> Piece? { @pieces.get(try row_id.to_int()) }

fn item_for(piece: Piece) -> trees.Item {
  trees.Item {
    id: "{piece.id}",
    label: piece.origin.name,
    detail: biography.whereabouts(piece),
    starts_open: true,
  }
}

pub view Families() {
  live ordered = family.living_first(@pieces)
  var selected = "{@ordered.first()?.id else 0}"
  live outline = trees.from_records(
    @ordered,
    piece => item_for(piece),
    piece => piece.origin.parent.map(id => "{id}"),
  )
  live tree = tree_view.tree(
    @outline,
    selected: @selected,
    selects_branches: true,
    on.select: @selected = value,
  )

  <div class="families">
    <tree_view.Rows class="tree" tree={@tree} label="Clippings and their descendants">
      view row(it) {
        piece = piece_for(it.id) else return
        <tree_view.TreeRow tree={@tree} row={it}>
          <span class="member" class.gone={not piece.is_alive()}>
            <Swatch species={piece.origin.species}/>
            <span class="name">{it.label}</span>
            <RibbonMark id={piece.id}/>
            <small>{it.detail}</small>
          </span>
        </tree_view.TreeRow>
      }
    </tree_view.Rows>
    if piece_for(@selected) is some(piece) { <Profile piece={piece}/> }
  </div>
}

view Profile(piece: Piece) {
  live founder = @pieces[piece.origin.founder]
  live members = game.world.wardrobe.family(@founder.id)
  live appearances = family.appearances(@members, game.world.album, game.world.look())

  // The focus comes here once a piece is released, and its button has gone.
  <article class="profile" tabindex="-1">
    <h3>"{piece.title()} " <RibbonMark id={piece.id}/></h3>
    <p class="history">
      {biography.history(piece, @pieces, game.world.now)}
      " {if piece.is_alive() { "It’s" } else { "Its fate:" }} {biography.whereabouts(piece)}"
      if piece.is_worn() { ", at size {piece.size}." } else { "." }
    </p>
    if piece.is_alive() {
      <div class="row"><RibbonButton piece={piece}/><CuttingButton piece={piece}/></div>
    }
    <h4>"The house of {@founder.origin.name}, founded on day {clock.day(@founder.origin.born)}"</h4>
    <p class="summary">{family.summary(@members)}</p>
    if @appearances.all(appearance => appearance.look is none) {
      <p class="muted">"This family isn’t in any of the album’s molts."</p>
    }
    <div class="photos">
      for appearance in @appearances {
        if appearance.look is some(look) {
          <Polaroid
            look={look}
            caption={appearance.caption}
            featured={@members.map(member => member.id)}
          />
        } else {
          <p class="missing muted">{appearance.caption}</p>
        }
      }
    </div>
  </article>
}
