// The canvas that shows the tank, and the frame loop that runs the game.
import browser
import ./art/pen
import ./art/scene { Scene }
import ./art/water
import ./game
import ./rules/headline
import ./rules/tank { Tank }
import ./timekeeping

// A hidden tab gets no frames, so a longer gap than this counts as this long.
const longest_frame_ms = 250.0

// The lamp stays clear of the walls, and moves by the same steps as its slider.
fn slide_lamp(event: PointerEvent) {
  tens = (event.x / event.width * water.width / 10.0).round().to_int_clamped(6, 114)
  game.arrange(Tank { ..game.world.tank, lamp_position: tens * 10 })
}

pub view Aquarium() {
  var is_sliding = false

  <figure>
    <canvas
      id="tank"
      width="1200"
      height="600"
      role="img"
      aria-label="The tank in {game.world.season().name}"
      on.mount={await animate(element)}
    ></canvas>
    <div
      class="lamp-rail"
      data-tip="Drag the lamp along its rail"
      on.pointerdown={
        @is_sliding = event.button == 0
        if @is_sliding { slide_lamp(event) }
      }
      on.pointermove={if @is_sliding { slide_lamp(event) }}
      on.pointerup={@is_sliding = false}
      on.pointercancel={@is_sliding = false}
    ></div>
    if timekeeping.speed == :paused { <p class="paused badge">"Paused"</p> }
    <figcaption role="status">{headline.of(game.world)}</figcaption>
  </figure>
}

fn animate(canvas: HTMLCanvasElement) {
  var scene = Scene(game.world)
  var last_frame = await Window.next_frame()
  loop {
    now = await Window.next_frame()
    seconds = min(now - last_frame, longest_frame_ms) / 1000.0
    last_frame = now
    timekeeping.pass_time(seconds)
    if not Window.matches_media("(prefers-reduced-motion: reduce)") {
      scene.ripple(game.world, seconds)
    }

    scene.follow(game.world, seconds, timekeeping.pace)
    pen.sharpen(canvas, water.height / water.width)
    scene.draw(pen.for_canvas(canvas, water.width) else return, game.world)
  }
}
