// The hooks on her shell. Left and right are as the player sees them.
import json { Json }

// The last two columns are added to the light and the current around her, since a hook may be
// high up, tucked away, or out on a leg.
pub table Hook   | label: Str       | extra_light: Int | extra_current: Int {
  crown          | "crown"          | 10               | 5
  left_shoulder  | "left shoulder"  | 5                | 0
  right_shoulder | "right shoulder" | 5                | 0
  left_brow      | "left brow"      | -5               | -15
  right_brow     | "right brow"     | -5               | -15
  left_hip       | "left hip"       | -15              | 0
  right_hip      | "right hip"      | -15              | 0
  left_knee      | "left knee"      | 0                | 15
  right_knee     | "right knee"     | 0                | 15
}

pub Hook is Json

// A piece crowds those on the neighboring hooks, and can spread to them.
pub fn Hook.neighbors(self) -> List<Hook> {
  match self {
    :crown => [:left_shoulder, :right_shoulder, :left_brow, :right_brow]
    :left_shoulder => [:crown, :left_brow, :left_hip]
    :right_shoulder => [:crown, :right_brow, :right_hip]
    :left_brow => [:crown, :left_shoulder, :right_brow]
    :right_brow => [:crown, :right_shoulder, :left_brow]
    :left_hip => [:left_shoulder, :left_knee]
    :right_hip => [:right_shoulder, :right_knee]
    :left_knee => [:left_hip]
    :right_knee => [:right_hip]
  }
}

test "two hooks are each other's neighbors, or neither is" (a: Hook, b: Hook) {
  expect a.neighbors().has(b) == b.neighbors().has(a)
  expect not a.neighbors().has(a)
}
