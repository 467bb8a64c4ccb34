// Turns the mouse's or a finger's events into moves of the hand that wears the mitten.
import shading { Vec2, vec2 }
import ./framing
import ./mitten { Hand }

// A finger may slide this many CSS pixels and still tap, however small the tiles are.
const longest_finger_tap = 10.0

// A press has moved so many pixels to reach its latest event. It's whole if the screen hasn't been
// blank for any of it.
data Press { latest: PointerEvent, pixels: F64 = 0.0, is_whole: Bool = true }

// Every move is kept until the next frame, so that a quick tap or flick isn't lost. There's one
// mitten, so while a press is held, any other pointers are ignored.
pub type Pointer { moves: List<Hand> = [], held: Press? = none }

pub fn Pointer.new() -> Pointer { Pointer {} }

pub fn Pointer.take_moves(edit self) -> List<Hand> { replace(edit @moves, []) }

// They were made over a blank screen. A press that's still held goes on from where it is now.
pub fn Pointer.forget_moves(edit self) {
  @moves.clear()
  if edit @held is some(held) {
    held.is_whole = false
    @moves.push(:pressing(place_of(held.latest)))
  }
}

// Ends the press, whose release went somewhere else or is going to.
pub fn Pointer.abandon(edit self) {
  if @held.take() is not none { @moves.push(:cut_off) }
}

pub fn Pointer.press(edit self, event: PointerEvent) {
  // A pointer can only go down again if it was let go.
  if @held?.latest.id == event.id { @abandon() }

  // On a Mac, Ctrl-click opens a menu, and its release may never be heard.
  if event.button == 0 and not event.ctrl and @held is none { @held = Press { latest: event } }
  @follow(event)
}

pub fn Pointer.release(edit self, event: PointerEvent) {
  if @held is some(held) and held.latest.id == event.id {
    if not held.is_whole {
      @moves.push(:cut_off)
    } else if event.touch and held.pixels <= longest_finger_tap {
      @moves.push(:tapped)
    }

    @held = none
  }

  @follow(event)
}

// The browser has taken the pointer over, as it does for an incoming call.
pub fn Pointer.cancel(edit self, event: PointerEvent) {
  if @held is some(held) and held.latest.id == event.id {
    @moves.push(if held.is_whole { :cancelled } else { :cut_off })
    @held = none
  }

  @follow(event)
}

pub fn Pointer.move(edit self, event: PointerEvent, is_down: Bool) {
  if @held?.latest.id == event.id and not is_down { @abandon() }
  @follow(event)
}

pub fn Pointer.leave(edit self, event: PointerEvent, is_down: Bool) {
  if @held?.latest.id == event.id and not is_down { @abandon() }
  if @held is none { @moves.push(:away) }
}

fn Pointer.follow(edit self, event: PointerEvent) {
  place = place_of(event)
  match edit @held {
    some(held) => if held.latest.id == event.id {
      held.pixels += (event.x - held.latest.x).hypot(event.y - held.latest.y)
      held.latest = event
      @moves.push(:pressing(place))
    }
    none => @moves.push(if event.touch { :away } else { :over(place) })
  }
}

fn place_of(event: PointerEvent) -> Vec2 {
  framing.place_of(vec2(F32(event.x), F32(event.y)), vec2(F32(event.width), F32(event.height)))
}
