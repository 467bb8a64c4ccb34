// The page: it passes input to the world, steps it, and has the display show each new picture.
import browser
import gpu
import graphics
import ./display { Display }
import ./world { World, ticks_a_second }

const seed = 1
const tick_seconds = 1.0 / F64(ticks_a_second)

// A hidden tab gets no frames, and the world doesn't try to make up for them.
const longest_frame_seconds = 0.1

var screen: HTMLCanvasElement? = none
var has_gpu: Bool? = none

// A browser may take its GPU away, as after a long sleep, and then have none for a while.
task find_gpu {
  loop {
    @has_gpu = await gpu.start()
    if @has_gpu == true {
      await gpu.lost()
      @has_gpu = none
    }

    await sleep(2s)
  }
}

task play {
  run while @has_gpu == true and @screen is some(canvas)

  var world = World(seed)
  var display = Display(world.picture())
  var last_frame = await Window.next_frame(), unspent = tick_seconds / 4.0
  loop {
    now = await Window.next_frame()
    seconds = min((now - last_frame) / 1000.0, longest_frame_seconds)
    last_frame = now

    unspent += seconds
    while unspent >= tick_seconds {
      world.step()
      unspent -= tick_seconds
      if unspent < tick_seconds { display.show(world.picture()) }
    }

    display.turn_flaps(F32(seconds))
    graphics.resize_to_display(canvas)
    display.draw(canvas)
  }
}

view Page() {
  <main class="dark">
    <canvas
      role="img"
      aria-label="A departure board with snow falling inside it."
      on.mount={@screen = element}
    ></canvas>
    if @has_gpu == false {
      <p class="apology">"We regret that this board needs WebGPU."</p>
    }
  </main>
}
