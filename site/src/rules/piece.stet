// One living piece of sponge or seaweed.
import json { Json }
import ./clock { Minute }
import ./hooks { Hook }
import ./species { Species }
import ./tank { Position }

pub const clipping_size = 30
pub const bud_size = 15
pub const cutting_size = 15
pub const full_size = 100

// Pieces are numbered from 0, in the order that they came to be.
pub type PieceId = Size
pub type Growth = Int where 1 <= it <= full_size

// What a piece is and where it came from. A clipping has no parent, and is its own founder. A
// child is a bud, unless the player took it as a cutting.
pub data Origin {
  name: Text,
  species: Species,
  born: Minute,
  parent: PieceId?,
  founder: PieceId,
  generation: Int,
  is_cutting: Bool = false,
}

// How a piece's story ended.
pub type Fate = declined | replaced | withered | overgrown | left_on_shell | released

pub type Place = hook(Hook) | sand(Position) | old_shell(Hook) | jar | gone(Fate)

pub data Piece {
  key id: PieceId,
  origin: Origin,
  place: Place,
  size: Growth,
  molts_survived: Int = 0,
  has_ribbon: Bool = false,
}

// Every piece and photo is in the save, so only a cutting spends any room on saying what it is.
pub Origin is Json { omits_defaults = true }
pub Fate is Json
pub Place is Json
pub Piece is Json

// Weights are in hundredths of a gram.
pub fn weight_of(species: Species, size: Growth) -> Int {
  // Nothing is weightless, so nothing gets around her limit.
  claim result > 0

  species.density * size
}

pub fn grams_text(weight: Int) -> Text { "{(F64(weight) / 100.0).to_fixed(1)} g" }

pub fn Piece.weight(self) -> Int { weight_of(@origin.species, @size) }

// Such as "Mabel the sea lettuce".
pub fn Piece.title(self) -> Text { "{@origin.name} the {@origin.species.label.lower_ascii()}" }

pub fn Piece.age(self, now: Minute) -> Int {
  // It depends on nothing that a molt can change.
  claim @origin.born + result == now

  now - @origin.born
}

pub fn Piece.is_worn(self) -> Bool { @place is :hook(_) }

pub fn Piece.is_alive(self) -> Bool { @place is not :gone(_) }

pub fn Piece.is_in_tank(self) -> Bool { @place is not :jar | :gone(_) }

// Where it goes when it meets this fate. A ribbon sends it to the nursery instead.
pub fn Piece.place_after(self, fate: Fate) -> Place {
  if @has_ribbon { :jar } else { :gone(fate) }
}

// Whether it's lying where she could pick it up.
pub fn Piece.is_loose(self) -> Bool { @place is :sand(_) | :old_shell(_) }

pub fn Piece.hook(self) -> Hook? {
  if @place is :hook(hook) { hook } else { none }
}

// How much it adds to her load.
pub fn Piece.worn_weight(self) -> Int {
  if @is_worn() { @weight() } else { 0 }
}

expect weight_of(:fire, 100) == 800 and weight_of(:lettuce, 30) == 90
expect grams_text(1240) == "12.4 g"
