// The page: it passes input to the world, steps it, and has the display show each new picture.
import browser
import gpu
import graphics
import widgets/shortcuts
import ./board { Row, row_count }
import ./display { Display }
import ./frame_clock { Frame, FrameClock }
import ./lettering
import ./pointer { Pointer }
import ./scorebook
import ./speaker { SoundButton }
import ./world { World }

// Whatever handlers and tasks there are, nothing is drawn on a canvas but the display's flaps.
claim never uses graphics.GpuSurface except [display.draw_flaps, graphics.resize_to_display]
claim never uses display.draw_flaps except [Display.draw]

const seed = 1

type Order = sweep(Row) | retry

const porter_keys = List.filled_by(row_count, row => shortcuts.Command {
  id: Order.sweep(Row(row)),
  label: "Sweep row {row + 1}",
  keys: "{row + 1}",
})

// The announcer can only ask for a capital R, so that works too.
const commands = porter_keys + [
  shortcuts.Command { id: Order.retry, label: "Try again", keys: "r" },
  shortcuts.Command { id: Order.retry, label: "Try again", keys: "shift+r" },
]

// Each GPU that's found has a new number, since what was made on one is no use on the next.
type GpuState = looking | missing | found(number: Int)

var screen: HTMLCanvasElement? = none
var gpu_state = GpuState.looking
var pointer = Pointer()
var keyboard = shortcuts.Listener()
var row_to_sweep: Row? = none
var wants_retry = false

// This stays true if the GPU is then lost.
var has_board_shown = false

// These say what the board shows, for a screen reader.
var header = ""
var announcement = ""
var rows_in_words: List<Text> = []

// A browser may take its GPU away, as after a long sleep, and then have none for a while.
task find_gpu {
  var number = 0
  loop {
    if await gpu.start() {
      number += 1
      @gpu_state = :found(number)
      await gpu.lost()
      @gpu_state = :looking
    } else {
      @gpu_state = :missing

      // With no board to take them, they would pile up.
      @pointer.forget_moves()
    }

    await sleep(2s)
  }
}

// A button that's let go in another tab is never heard of.
task end_press_with_tab {
  loop {
    await Window.wait_for(["visibilitychange"])
    @pointer.abandon()
  }
}

// Only the display is on the GPU, so the world outlives it.
task play {
  run while @screen is some(canvas)

  // A second world would wipe the board.
  claim World.new.calls.size <= 1

  await until @gpu_state is :found(_)
  var world = World(seed)
  loop {
    await animate(edit world, canvas)
    world.move_hand(:away)
    await until @gpu_state is :found(_)
  }
}

// This returns once its GPU has been lost. In a hidden tab, there may be another by then.
fn animate(edit world: World, canvas: HTMLCanvasElement) {
  // The display is given the world's picture, untouched.
  claim before Display.show(_, shown) {
    last World.picture returned painted and identical(painted, shown)
  }

  claim Display.new.calls.size <= 1

  // No hand reaches the board until its delays have been posted, and it has been drawn.
  claim before World.move_hand(_, _, _, _) { World.step returned _ and Display.draw returned _ }

  displays_gpu = @gpu_state
  var display = Display(world.picture())
  var clock = FrameClock(await Window.next_frame())
  if not await show_board(edit world, edit display, edit clock, canvas, displays_gpu) { return }
  @has_board_shown = true
  @pointer.resume_after_blank()
  update_words_and_sound(world)

  loop {
    frame = clock.advance(await Window.next_frame())
    if @gpu_state != displays_gpu { return }
    if frame.ticks_due > 0 { pass_input_to(edit world, frame.input_ticks) }
    play_frame(edit world, edit display, canvas, frame)
    if frame.ticks_due > 0 { update_words_and_sound(world) }
  }
}

// Plays with no input until a tick has been drawn. Returns false if the GPU is lost first.
fn show_board(
  edit world: World,
  edit display: Display,
  edit clock: FrameClock,
  canvas: HTMLCanvasElement,
  displays_gpu: GpuState,
) -> Bool {
  loop {
    frame = clock.advance(await Window.next_frame())
    if @gpu_state != displays_gpu { return false }
    play_frame(edit world, edit display, canvas, frame)
    if frame.ticks_due > 0 { break }
  }

  // The screen stays blank while the GPU compiles its shaders, and a lost one never answers.
  await race(() => await display.catch_up(), () => await until @gpu_state != displays_gpu)
  @gpu_state == displays_gpu
}

fn play_frame(edit world: World, edit display: Display, canvas: HTMLCanvasElement, frame: Frame) {
  for done in 0..frame.ticks_due {
    invariant done == 0 or World.step returned _

    step(edit world)
  }

  if frame.ticks_due > 0 { display.show(world.picture()) }
  display.turn_flaps(frame.seconds)
  graphics.resize_to_display(canvas)
  display.draw(canvas)
}

// The bests are read right up to the report, since another tab may just have lowered one.
fn step(edit world: World) {
  is_report_due = world.timetable.evening.to_go() == 0 and not world.timetable.is_night()
  if is_report_due and scorebook.load() is some(saved) { world.learn_bests(saved) }
  world.step()
  if is_report_due and world.timetable.is_night() { scorebook.save(world.bests) }
}

// The moves are taken to be spread evenly over the ticks since the last were passed on.
fn pass_input_to(edit world: World, ticks: F32) {
  moves = @pointer.take_moves()
  for move in moves {
    world.move_hand(move.hand, ticks: ticks / F32(moves.size), outcome: move.outcome)
  }

  if @row_to_sweep.take() is some(row) { world.send_porter(row) }
  if replace(edit @wants_retry, false) { world.book_retry() }
}

fn take_order(order: Order) {
  if not @has_board_shown { return }
  match order {
    :sweep(row) => @row_to_sweep = row
    :retry => @wants_retry = true
  }
}

// Only the browser's own event says whether any button is down.
fn is_down(event: PointerEvent) -> Bool {
  event.touch or browser.event_of(event.handle)?.as<MouseEvent>()?.buttons != 0
}

fn update_words_and_sound(world: World) {
  @header = world.timetable.evening.header()
  @announcement = world.announcer.page.text
  @rows_in_words = world.rows_in_words()
  speaker.follow(world)
}

view Page() {
  <main
    class="dark"
    on.keydown={if @keyboard.press(event, commands) is some(order) { take_order(order) }}
  >
    <h1 class="sr-only">"Delayed by Its Own Snow"</h1>
    <canvas
      role="img"
      aria-label="A departure board with snow falling inside it. Drag along a row to brush it clear, or press 1 to 6 to send the porter there."
      on.mount={@screen = element}
      on.pointerdown={@pointer.press(event)}
      on.pointermove={@pointer.move(event, is_down(event))}
      on.pointerup={@pointer.release(event)}
      on.pointercancel={@pointer.cancel(event)}
      on.pointerleave={@pointer.leave(event, is_down(event))}
    ></canvas>
    <SoundButton/>
    if @has_board_shown { <h2 class="sr-only">{@header}</h2> }
    <ol class="sr-only">
      for row, words in @rows_in_words key row { <li>{words}</li> }
    </ol>
    <p class="sr-only" role="status">{@announcement}</p>
    if @gpu_state is :missing {
      <p class="apology">"We regret that this board needs WebGPU."</p>
    }
  </main>
}
