import ./biography
import ./helpers { finish_molt, ids, run_until, run_until_judged, time }

// A save from the middle of her first molt, with a piece on each shell and one on the sand.
const mid_molt: Str = embed "samples/mid_molt.json"

test "a real save is read, and she goes on from where she was" {
  var world = read_save(mid_molt) else panic("it's a good save")
  expect ids(world.wardrobe.worn()) == [0] and ids(world.wardrobe.on_old_shell()) == [1]
  finish_molt(edit world)
  expect ids(world.wardrobe.worn()) == [0, 1] and ids(world.wardrobe.on_sand()) == [2]
}

// A save from noon on day 15, which the page wrote before it had seasons or ribbons.
const day_15: Str = embed "samples/day_15.json"

test "an older save opens in autumn, with all that it had" {
  world = read_save(day_15) else panic("it's a good save")
  expect world.season() == :autumn
  expect ids(world.wardrobe.worn()) == [0, 2, 3, 4, 5, 7, 9, 10, 11]
  expect ids(world.wardrobe.on_sand()) == [12, 13]
  expect world.wardrobe.ribboned().is_empty() and world.wardrobe.in_jars().is_empty()
  expect (world.album.molts.size, world.album.awards.size, world.diary.size) == (4, 4, 43)
}

test "an older save is written back just as it was, but for the new fields" {
  text = each(mid_molt, day_15)
  var written = json.encode(read_save(text) else panic("it's a good save"))
  for field in [`,"has_ribbon":false`, `,"saved":[]`, `,"drops":[]`] {
    written = written.replace(field, "")
  }

  expect written == text.trim()
}

test "in an older save, every bud still budded from its parent" {
  world = read_save(day_15) else panic("it's a good save")
  pieces = world.wardrobe.pieces
  buds = pieces.filter(piece => piece.origin.parent is not none)
  expect not buds.is_empty()
  expect buds.all(bud => biography.history(bud, pieces, world.now).contains(" budded from "))
}

test "an older save from day 15 gets its first wild clipping on day 19" {
  var world = read_save(day_15) else panic("it's a good save")
  run_until(edit world, time(20, 0, 0))
  clippings = world.wardrobe.pieces[14..].filter(piece => piece.origin.parent is none)
  expect clippings.map(piece => (piece.origin.species, Int(piece.origin.born)))
    == [(Species.wrack, time(19, 6, 0))]
}

test "an older save's waiting clippings are fetched before any that's dropped later" {
  var world = read_save(day_15) else panic("it's a good save")
  _ = world.wardrobe.tie_ribbon(0)
  world.wardrobe.retire(0, :withered)
  expect world.offer_again(0, 400)
  for id in [12, 13, 0] {
    expect world.next_to_fetch()?.id == id
    run_until_judged(edit world, id)
  }
}

test "a save is refused if it's edited to break a rule" {
  (was, edited) = each(
    (`"now":650`, `"now":649`),
    (`"picking_over"`, `"resting"`),
    (`"is_soft":true`, `"is_soft":false`),
    (`"old_shell":"right_brow"`, `"hook":"left_brow"`),
    (`"founder":2`, `"founder":0`),
  )

  expect read_save(mid_molt.replace(was, edited)) is none
}

test "the diary keeps its latest sixty entries" {
  var world = World { seed: 1 }
  for id in 0..61 { world.note(:budded(id)) }
  expect world.diary.map(entry => entry.news) == List.filled_by(60, i => News.budded(i + 1))
}
