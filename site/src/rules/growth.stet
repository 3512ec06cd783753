// What an hour of daylight does to her passengers: they grow or fade, spread, and get trimmed.
import random { Rng }
import ./clock { Minute }
import ./comfort
import ./hooks { Hook }
import ./news { News }
import ./piece { Growth, Piece, PieceId, bud_size, clipping_size, full_size, weight_of }
import ./tank { Surroundings }
import ./taste
import ./wardrobe { Wardrobe }

// A piece that fades below this size lets go of its hook.
const smallest_size = 8

const budding_size = 65
const hourly_chance_of_budding = 0.07

// She trims her outfit once she has less than this to spare, so that there's room for a clipping.
const headroom = 250
const snip = 12

pub fn pass_hour(
  edit wardrobe: Wardrobe,
  around: Surroundings,
  now: Minute,
  edit rng: Rng,
) -> List<News> {
  var happenings = grow(edit wardrobe, around)
  for parent in wardrobe.worn() {
    if not rng.chance(hourly_chance_of_budding) { continue }
    hook = rng.choice(parent.hook()?.neighbors() else []) else continue
    if spread(edit wardrobe, parent.id, hook, around, now) is some(news) { happenings.push(news) }
  }

  trim(edit wardrobe, around)
  happenings
}

// Her favorites grow first, so they get whatever weight she has to spare.
fn grow(edit wardrobe: Wardrobe, around: Surroundings) -> List<News> {
  var happenings = List<News>()
  worn = taste.ranked(wardrobe.worn(), around)
  for piece in worn {
    size = min(piece.size + comfort.mood_of(piece, worn, around).hourly_growth, full_size)
    if size >= smallest_size {
      _ = wardrobe.resize(piece.id, size)
    } else {
      wardrobe.retire(piece.id, :withered)
      happenings.push(:withered(piece.id))
    }
  }

  happenings
}

// A large piece that's doing well buds onto a hook that's free, or whose piece it can smother.
fn spread(
  edit wardrobe: Wardrobe,
  id: PieceId,
  hook: Hook,
  around: Surroundings,
  now: Minute,
) -> News? {
  parent = copy wardrobe.pieces[id]
  worn = wardrobe.worn()
  if parent.size < budding_size or not is_growing(parent, worn, around) { return none }

  rival = worn.first_where(piece => piece.hook() == hook)
    else return :budded(try wardrobe.bud(id, hook, now))

  has_room = weight_of(parent.origin.species, bud_size) <= wardrobe.spare() + rival.weight()
  if not has_room or not can_smother(parent, rival, worn, around) { return none }
  wardrobe.retire(rival.id, :overgrown)
  :overgrew(try wardrobe.bud(id, hook, now), rival.id)
}

fn can_smother(parent: Piece, rival: Piece, worn: [Piece], around: Surroundings) -> Bool {
  rival.origin.founder != parent.origin.founder
    and rival.size * 2 <= parent.size
    and not is_growing(rival, worn, around)
}

fn is_growing(piece: Piece, worn: [Piece], around: Surroundings) -> Bool {
  comfort.mood_of(piece, worn, around).hourly_growth > 0
}

// She snips back her least favorite piece that's big enough to lose some.
fn trim(edit wardrobe: Wardrobe, around: Surroundings) {
  if wardrobe.spare() >= headroom { return }
  worn = taste.ranked(wardrobe.worn(), around)
  piece = worn.last_where(piece => piece.size >= clipping_size + snip) else return
  _ = wardrobe.resize(piece.id, piece.size - snip)
}
