// The page: it passes input to the world, steps it, and has the display show each new picture.
import browser
import gpu
import graphics
import shading { vec2 }
import ./display { Display }
import ./framing
import ./mitten { Hand }
import ./world { World, ticks_a_second }

const seed = 1
const tick_seconds = 1.0 / F64(ticks_a_second)

// A hidden tab gets no frames, and the world doesn't try to make up for them.
const longest_frame_seconds = 0.1

var screen: HTMLCanvasElement? = none
var has_gpu: Bool? = none

// Every move of the pointer is kept until the next frame, so that a quick tap or flick isn't lost.
var moves: List<Hand> = []

// There's one mitten, so while a pointer is pressing, any others are ignored.
var pressing_pointer: Int? = none

fn press(event: PointerEvent) {
  if event.button == 0 and @pressing_pointer is none { @pressing_pointer = event.id }
  follow(event)
}

fn release(event: PointerEvent) {
  if @pressing_pointer == event.id { @pressing_pointer = none }
  follow(event)
}

fn follow(event: PointerEvent) {
  if @has_gpu != true { return }
  place =
    framing.place_of(vec2(F32(event.x), F32(event.y)), vec2(F32(event.width), F32(event.height)))
  match @pressing_pointer {
    some(id) => if id == event.id { @moves.push(:pressing(place)) }
    none => @moves.push(if event.touch { :away } else { :over(place) })
  }
}

// A browser may take its GPU away, as after a long sleep, and then have none for a while.
task find_gpu {
  loop {
    @has_gpu = await gpu.start()
    if @has_gpu == true {
      await gpu.lost()
      @has_gpu = none
    }

    await sleep(2s)
  }
}

task play {
  run while @has_gpu == true and @screen is some(canvas)

  var world = World(seed)
  var display = Display(world.picture())
  var last_frame = await Window.next_frame(), unspent = tick_seconds / 4.0
  loop {
    now = await Window.next_frame()
    seconds = min((now - last_frame) / 1000.0, longest_frame_seconds)
    last_frame = now

    for hand in replace(edit @moves, []) { world.move_hand(hand) }
    unspent += seconds
    while unspent >= tick_seconds {
      world.step()
      unspent -= tick_seconds
      if unspent < tick_seconds { display.show(world.picture()) }
    }

    display.turn_flaps(F32(seconds))
    graphics.resize_to_display(canvas)
    display.draw(canvas)
  }
}

view Page() {
  <main class="dark">
    <canvas
      role="img"
      aria-label="A departure board with snow falling inside it."
      on.mount={@screen = element}
      on.pointerdown={press(event)}
      on.pointermove={follow(event)}
      on.pointerup={release(event)}
      on.pointercancel={release(event)}
      on.pointerleave={if @pressing_pointer is none { @moves.push(:away) }}
    ></canvas>
    if @has_gpu == false {
      <p class="apology">"We regret that this board needs WebGPU."</p>
    }
  </main>
}
