import ./dice { Dice }
import ./ledges { Ledges }
import ./mitten { Mitten }
import ./slides { Slides }
import ./snow { Snow }

type Device = mouse | pen | finger

// A viewer's pointer, joined to a mitten as it is on the page.
type Desk {
  event: PointerEvent,
  is_button_down: Bool = false,
  pointer: Pointer = Pointer(),
  mitten: Mitten = Mitten(:viewer),
  snow: Snow = Snow(),
  ledges: Ledges = Ledges(),
}

fn Desk.new(device: Device) -> Desk {
  (touch, pen) = (device == :finger, device == :pen)
  Desk { event: PointerEvent { x: 195.0, y: 300.0, width: 390.0, height: 800.0, touch, pen } }
}

// These are in pixels.
table Nudge | right: F64 | down: F64 {
  wobble    | 1.0        | 0.0
  back      | -4.0       | 0.0
  across    | 6.0        | 0.0
  drop      | 0.0        | 7.0
}

type Step = press | slide(Nudge) | lift | lift_unheard | leave | cancel | hide

// A finger only moves while it's down, and the page always hears it lift.
fn Desk.can_take(self, step: Step) -> Bool {
  match step {
    :press => not @is_button_down
    :lift | :cancel => @is_button_down
    :lift_unheard => not @event.touch
    :slide(_) | :leave => @is_button_down or not @event.touch
    :hide => true
  }
}

fn Desk.take_step(edit self, step: Step) {
  if step is :press | :lift | :lift_unheard | :cancel { @is_button_down = step == :press }
  match step {
    :press => @pointer.press(@event)
    :slide(nudge) => {
      (@event.x, @event.y) = (@event.x + nudge.right, @event.y + nudge.down)
      @pointer.move(@event, @is_button_down)
    }
    :lift => @pointer.release(@event)
    :lift_unheard => {}
    :leave => @pointer.leave(@event, @is_button_down)
    :cancel => @pointer.cancel(@event)
    :hide => @pointer.abandon()
  }
}

// `has_pressed` says that the mitten was given a place to press at.
data Outcome { has_pressed: Bool, is_pressing: Bool }

fn Desk.tick(edit self) -> Outcome {
  moves = @pointer.take_moves()
  for hand in moves { @mitten.move(hand) }
  var cracks = Slides(), dice = Dice(1)
  @mitten.step(edit @snow, edit @ledges, edit cracks, edit dice)
  Outcome { has_pressed: moves.any(hand => hand is :pressing(_)), is_pressing: @mitten.is_in_use() }
}

test "the mitten presses exactly while the viewer does, as far as the page can tell" (
  device: Device,
  steps: List<Step>,
) {
  var desk = Desk(device), is_pressing = false
  for step in steps {
    if not desk.can_take(step) { continue }
    match step {
      :press => is_pressing = true
      :lift | :cancel | :hide => is_pressing = false
      :slide(_) | :leave => is_pressing = is_pressing and desk.is_button_down
      :lift_unheard => {}
    }

    desk.take_step(step)
    outcome = desk.tick()
    expect outcome.is_pressing == is_pressing and (is_pressing or not outcome.has_pressed)
  }
}
