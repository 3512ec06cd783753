// Draws the crab from the front, with the origin at the middle of her shell.
import browser
import ../rules/hooks { Hook }
import ./pen { Color, Pen, disc, fill_with_gradient, line, outline, oval, trace_blob }
import ./point { Point, at, heading, mix, scatter }

// How far her feet are below the origin.
pub const stance = 62.0

pub data Pose {
  seconds: F64 = 0.0,
  // How far she has walked, and how much she's walking now, from 0 to 1.
  distance: F64 = 0.0,
  hurry: F64 = 0.0,
  // A new shell is pale.
  softness: F64 = 0.0,
  gaze: Point = Point {},
  left_hand: Point = resting_hand(-1.0),
  right_hand: Point = resting_hand(1.0),
}

// Here and below, `side` is -1 for the left and 1 for the right.
pub fn resting_hand(side: F64) -> Point { at(side * 34.0, 46.0) }

// Where a piece is rooted, and which way it grows.
pub data Mount { root: Point, angle: F64 }

pub fn mount(hook: Hook, pose: Pose) -> Mount {
  match hook {
    :crown => Mount { root: at(0.0, -44.0), angle: 0.0 }
    :left_shoulder => Mount { root: at(-35.0, -31.0), angle: -0.5 }
    :right_shoulder => Mount { root: at(35.0, -31.0), angle: 0.5 }
    :left_brow => Mount { root: at(-19.0, -14.0), angle: -0.25 }
    :right_brow => Mount { root: at(19.0, -14.0), angle: 0.25 }
    :left_hip => Mount { root: at(-52.0, -4.0), angle: -0.9 }
    :right_hip => Mount { root: at(52.0, -4.0), angle: 0.9 }
    :left_knee => Mount { root: leg(0, -1.0, pose)[1], angle: -0.35 }
    :right_knee => Mount { root: leg(0, 1.0, pose)[1], angle: 0.35 }
  }
}

// Pieces are drawn in this order, so that the nearer ones overlap.
pub const back_to_front: List<Hook> = [
  :left_knee, :right_knee, :crown, :left_shoulder, :right_shoulder, :left_hip, :right_hip,
  :left_brow, :right_brow,
]

// A leg's hip, knee, ankle and foot. Leg 0 is the hindmost and the longest.
fn leg(number: Int, side: F64, pose: Pose) -> List<Point> {
  n = F64(number)
  phase = pose.distance / 11.0 + n * 2.1 + side * 1.5
  swing = at(10.0 * phase.sin(), -9.0 * max(0.0, phase.cos())) * pose.hurry
  [
    at(side * 48.0, 8.0 + 5.0 * n),
    at(side * (104.0 - 12.0 * n), -6.0 + 11.0 * n) + swing * 0.5,
    at(side * (126.0 - 17.0 * n), 30.0 + 6.0 * n) + swing * 0.8,
    at(side * (128.0 - 20.0 * n), stance - 5.0 + 2.5 * n) + swing,
  ]
}

fn shell_color(softness: F64) -> Color {
  Color {
    hue: mix(22.0, 4.0, softness),
    saturation: mix(68.0, 85.0, softness),
    lightness: mix(62.0, 79.0, softness),
  }
}

// Her legs and shell, which go behind what she wears.
pub fn draw_body(pen: Pen, pose: Pose) {
  oval(pen, at(0.0, stance), 124.0, 11.0, "rgb(40 40 30 / 0.22)")
  draw_shell(pen, pose, shell_color(pose.softness))
}

// The shell that she has left, which is split down the middle.
pub fn draw_husk(pen: Pen) {
  color = Color { hue: 40.0, saturation: 32.0, lightness: 80.0 }
  draw_shell(pen, Pose {}, color)
  crack = [at(0.0, -48.0), at(-5.0, -30.0), at(5.0, -18.0), at(-4.0, -4.0), at(2.0, 6.0)]
  line(pen, crack, 3.0, color.lighter(-42.0))
  for side in [-1.0, 1.0] {
    oval(pen, at(side * 18.0, 10.0), 7.0, 5.0, color.lighter(-36.0))
    draw_arm(pen, side, resting_hand(side) + at(side * 8.0, 6.0), 0.5, color)
  }
}

fn draw_shell(pen: Pen, pose: Pose, color: Color) {
  for number in 0..4 {
    for side in [-1.0, 1.0] {
      draw_limb(pen, leg(number, side, pose), 9.0, color, F64(number) * 2.5 - 10.0)
    }
  }

  trace_blob(pen, [
    at(0.0, -58.0), at(44.0, -34.0), at(76.0, 8.0), at(50.0, 40.0), at(-50.0, 40.0), at(-76.0, 8.0),
    at(-44.0, -34.0),
  ])

  fill_with_gradient(pen, at(-14.0, -50.0), at(6.0, 42.0), [
    color.lighter(9.0), color.lighter(1.0), color.lighter(-9.0),
  ])
  pen.fill()
  outline(pen, 2.2, color.lighter(-28.0))
  for i in 0..26 {
    spot = heading(F64(i) * 2.4, (F64(i) / 26.0).sqrt())
    disc(
      pen,
      at(spot.x * 50.0, spot.y * 28.0 - 4.0),
      1.0 + 1.8 * scatter(i, 1),
      color.lighter(if i % 2 == 0 { 14.0 } else { -10.0 }),
    )
  }

  for hook in back_to_front { draw_hook(pen, mount(hook, pose), color.lighter(-34.0)) }
}

// A limb gets thinner at each joint.
fn draw_limb(pen: Pen, joints: [Point], width: F64, color: Color, tone: F64) {
  for i in reverse 1..joints.size {
    thickness = width - 2.4 * F64(i - 1)
    line(pen, joints[i - 1..i + 1], thickness + 3.4, color.lighter(tone - 24.0))
    line(pen, joints[i - 1..i + 1], thickness, color.lighter(tone))
  }
}

fn draw_hook(pen: Pen, mount: Mount, color: Str) {
  pen.save()
  pen.translate(mount.root.x, mount.root.y)
  pen.rotate(mount.angle)
  pen.begin_path()
  pen.move_to(0, 0)
  pen.arc(3, -7, 3, 3.14, 0.4)
  outline(pen, 1.6, color)
  pen.restore()
}

// Her face and claws, which go in front of what she wears.
pub fn draw_face(pen: Pen, pose: Pose) {
  color = shell_color(pose.softness)
  is_blinking = (pose.seconds + 1.0).floor_mod(4.3) < 0.13
  for side in [-1.0, 1.0] {
    oval(pen, at(side * 36.0, 21.0), 8.0, 4.5, "rgb(240 80 90 / 0.35)")
    draw_eye(pen, at(side * 18.0, 5.0), pose.gaze, is_blinking, color)
  }

  pen.begin_path()
  pen.arc(0, 18, 8, 0.5, 2.64)
  outline(pen, 2.2, color.lighter(-42.0))
  for (side, hand) in [(-1.0, pose.left_hand), (1.0, pose.right_hand)] {
    gape = 0.25 + 0.2 * (pose.seconds * 2.3 + side).sin()
    draw_arm(pen, side, hand, gape, color)
  }
}

fn draw_eye(pen: Pen, center: Point, gaze: Point, is_shut: Bool, color: Color) {
  disc(pen, center, 11.4, color.lighter(-28.0))
  if is_shut {
    disc(pen, center, 9.8, color.lighter(4.0))
    line(pen, [center - at(8.0, -1.0), center + at(8.0, 1.0)], 2.0, color.lighter(-42.0))
    return
  }

  pupil = center + gaze * 3.2
  disc(pen, center, 9.8, "#fffaf0")
  disc(pen, pupil, 6.0, "#22161a")
  disc(pen, pupil - at(2.0, 2.4), 2.1, "#ffffff")
}

fn draw_arm(pen: Pen, side: F64, hand: Point, gape: F64, color: Color) {
  shoulder = at(side * 48.0, 27.0)
  elbow = shoulder.toward(hand, 0.5) + at(side * 24.0, 9.0)
  draw_limb(pen, [shoulder, elbow, hand], 9.5, color, 0.0)

  pen.save()
  pen.translate(hand.x, hand.y)
  pen.rotate((hand.y - elbow.y).atan2(hand.x - elbow.x))
  for jaw in [-1.0, 1.0] {
    tip = at(23.0, jaw * gape * 14.0)
    trace_blob(pen, [
      at(-2.0, 0.0),
      at(4.0, jaw * 12.0),
      at(18.0, jaw * 11.0),
      tip,
      tip,
      at(10.0, jaw * 1.5),
    ])
    pen.fill_style = color.lighter(17.0)
    pen.fill()
    outline(pen, 1.6, color.lighter(-26.0))
  }

  oval(pen, at(-1.0, 0.0), 12.6, 10.6, color.lighter(-26.0))
  oval(pen, at(-1.0, 0.0), 11.0, 9.0, color.lighter(3.0))
  pen.restore()
}
