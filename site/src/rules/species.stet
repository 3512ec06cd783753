// The eight living things that the crab can be offered.
import json { Json }

pub type Percent = Int where 0 <= it <= 100

pub type Kind = seaweed | sponge

// A piece hides her best against scenery of its own tint.
pub type Tint = green | gold | red | violet

// `light` and `current` are what it grows best in. The last four columns run from 0 to 9: how much
// of her it hides, how nasty it is to bite, how heavy it is, and how hard the water pulls at it.
pub table Species | label: Str | kind: Kind | tint: Tint | light: Int | current: Int | spread: Int
    | sting: Int | density: Int | drag: Int {
  lettuce    | "Sea lettuce"   | :seaweed | :green  | 85 | 40 | 8 | 0 | 3 | 5
  kelp       | "Sugar kelp"    | :seaweed | :gold   | 60 | 80 | 9 | 0 | 4 | 7
  dulse      | "Red dulse"     | :seaweed | :red    | 40 | 40 | 7 | 1 | 3 | 4
  wrack      | "Rainbow wrack" | :seaweed | :violet | 60 | 20 | 7 | 3 | 4 | 5
  breadcrumb | "Crumb sponge"  | :sponge  | :green  | 55 | 60 | 5 | 5 | 6 | 1
  lemon      | "Lemon sponge"  | :sponge  | :gold   | 30 | 75 | 4 | 7 | 7 | 1
  fire       | "Fire sponge"   | :sponge  | :red    | 30 | 50 | 4 | 9 | 8 | 2
  tube       | "Tube sponge"   | :sponge  | :violet | 10 | 25 | 6 | 6 | 7 | 3
}

pub Species is Json
