import ./board
import ./dice { Dice }
import ./ledges { Ledges }
import ./mitten { Mitten }
import ./slides { Slides }
import ./snow { Snow }

type Device = mouse | pen | finger

// These are in pixels.
table Screen | width: F64 | height: F64 | tile_width: F64 | tile_height: F64 {
  phone      | 390.0      | 800.0       | 1.757           | 3.194
  laptop     | 1280.0     | 720.0       | 5.532           | 5.625
}

// A viewer's pointer, joined to a mitten as it is on the page.
type Desk {
  event: PointerEvent,
  is_button_down: Bool = false,
  is_blank: Bool = false,
  pointer: Pointer = Pointer(),
  mitten: Mitten = Mitten(:viewer),
  snow: Snow = Snow(),
  ledges: Ledges = Ledges(),
}

fn Desk.new(device: Device, screen: Screen) -> Desk {
  (touch, pen) = (device == :finger, device == :pen)
  Desk {
    event: PointerEvent {
      x: 195.0,
      y: 300.0,
      width: screen.width,
      height: screen.height,
      touch,
      pen,
    },
  }
}

// These are in pixels too.
table Nudge | right: F64 | down: F64 {
  wobble    | 1.0        | 0.0
  back      | -4.0       | 0.0
  across    | 6.0        | 0.0
  drop      | 0.0        | 7.0
}

type Step = press | slide(Nudge) | lift | lift_unheard | leave | cancel | hide | blank | show

// A finger only moves while it's down, and the page always hears it lift.
fn Desk.can_take(self, step: Step) -> Bool {
  match step {
    :press => not @is_button_down
    :lift | :cancel => @is_button_down
    :lift_unheard => not @event.touch
    :slide(_) | :leave => @is_button_down or not @event.touch
    :hide | :blank => true
    :show => @is_blank
  }
}

fn Desk.take_step(edit self, step: Step) {
  if step is :press | :lift | :lift_unheard | :cancel { @is_button_down = step == :press }
  match step {
    :press => @pointer.press(@event)
    :slide(nudge) => {
      (@event.x, @event.y) = (@event.x + nudge.right, @event.y + nudge.down)
      @pointer.move(@event, @is_button_down)
    }
    :lift => @pointer.release(@event)
    :lift_unheard => {}
    :leave => @pointer.leave(@event, @is_button_down)
    :cancel => @pointer.cancel(@event)
    :hide => @pointer.abandon()
    :blank => {
      @is_blank = true
      @mitten.move(:away)
    }
    :show => {
      @is_blank = false
      @pointer.resume_after_blank()
    }
  }
}

// `has_pressed` says that the mitten was given a place to press at.
data Seen {
  has_pressed: Bool,
  is_pressing: Bool,
  has_patted: Bool = false,
  has_tapped: Bool = false,
}

fn Desk.tick(edit self) -> Seen {
  moves = if @is_blank { List<Move>() } else { @pointer.take_moves() }
  for move in moves { @mitten.move(move.hand, is_pat: move.outcome != :nothing) }
  var cracks = Slides(), dice = Dice(1)
  @mitten.step(edit @snow, edit @ledges, edit cracks, edit dice)
  Seen {
    has_pressed: moves.any(move => move.hand is :pressing(_)),
    is_pressing: @mitten.is_in_use(),
    has_patted: cracks != Slides(),
    has_tapped: moves.any(move => move.outcome == :tap),
  }
}

// A press as the rules have it. It's whole if the board has been showing all through it.
data ModelPress { is_whole: Bool, tiles: F64 = 0.0, pixels: F64 = 0.0 }

fn ModelPress.pats(self, device: Device, ending: Step) -> Bool {
  is_near = @tiles <= 3.0 or (device == :finger and ending == :lift and @pixels <= 10.0)
  @is_whole and is_near and ending is :lift | :cancel
}

// The world only takes a booking from a tap, so this limits the bookings too.
fn compare_with_rules(device: Device, screen: Screen, steps: [Step]) {
  var desk = Desk(device, screen), model: ModelPress? = none
  for step in steps {
    if not desk.can_take(step) { continue }
    should_pat = model is some(ended) and ended.pats(device, step)
    match step {
      :press => model = ModelPress { is_whole: not desk.is_blank }
      :lift | :cancel | :hide => model = none
      :slide(_) | :leave if not desk.is_button_down => model = none
      :slide(nudge) => if edit model is some(press) {
        press.tiles += nudge.right.abs() / screen.tile_width + nudge.down / screen.tile_height
        press.pixels += nudge.right.abs() + nudge.down
      }
      :blank => if edit model is some(press) { press.is_whole = false }
      :leave | :lift_unheard | :show => {}
    }

    desk.take_step(step)
    (seen, should_press) = (desk.tick(), model is not none and not desk.is_blank)
    expect seen.is_pressing == should_press and (should_press or not seen.has_pressed)

    // A pat reaches nine tiles, so one that's further off the board has nothing to crack.
    is_in_reach = not board.tiles_around(position_of(desk.event).place, 9, 9).is_empty()
    expect seen.has_patted == (should_pat and is_in_reach)
    expect seen.has_tapped == (should_pat and step == :lift)
  }
}

test "the mitten presses just while the viewer does and the board shows, and only a whole tap pats" (
  device: Device,
  screen: Screen,
  steps: List<Step>,
) {
  compare_with_rules(device, screen, steps)
}

test "a tap may move three tiles, or a finger's ten pixels if that's more, by any path" {
  set_time_limit(2m)
  (device, screen) = (each(Device.all), each(Screen.all))
  for first in Nudge.all {
    for second in Nudge.all {
      start: List<Step> = [:press, :slide(first), :slide(second)]
      compare_with_rules(device, screen, start + [:lift])
      for third in Nudge.all {
        compare_with_rules(device, screen, start + [:slide(third), :lift])
      }
    }
  }
}

test "a tap that's far off the board pats nothing" {
  compare_with_rules(:mouse, :phone, List.filled(40, Step.slide(:across)) + [:press, :lift])
}

test "a press ends in one move, or in two if it's cancelled, spoiled or a still finger's" {
  cases: List<(Device, List<Step>, Step, Int)> = [
    (:mouse, [:press], :lift, 1),
    (:mouse, [:press], :hide, 1),
    (:finger, [:press, :slide(:across), :slide(:across)], :lift, 1),
    (:finger, [:press, :slide(:across)], :lift, 2),
    (:mouse, [:press], :cancel, 2),
    (:mouse, [:press, :blank, :show], :lift, 2),
  ]
  (device, steps, ending, moves) = each(cases)
  var desk = Desk(device, :laptop)
  for step in steps { desk.take_step(step) }
  _ = desk.tick()
  desk.take_step(ending)
  expect desk.pointer.take_moves().size == moves
}

test "a mouse that moves or clicks doesn't end a finger's press, or spoil its tap" {
  var desk = Desk(:finger, :phone)
  desk.take_step(:press)
  mouse = PointerEvent { ..desk.event, id: 7, touch: false, x: 20.0 }
  desk.pointer.move(mouse, false)
  desk.pointer.press(mouse)
  desk.pointer.release(mouse)
  desk.pointer.leave(mouse, false)
  expect desk.tick() == Seen { has_pressed: true, is_pressing: true }

  desk.take_step(:lift)
  expect desk.tick().has_patted
}
