// Turns the mouse's or a finger's events into moves of the hand that wears the mitten.
import shading { vec2 }
import ./framing
import ./mitten { Hand }

// Every move is kept until the next frame, so that a quick tap or flick isn't lost.
var moves: List<Hand> = []

// There's one mitten, so while a pointer is pressing, any others are ignored.
var pressing_id: Int? = none

pub fn take_moves() -> List<Hand> { replace(edit @moves, []) }

// The hand is lifted in their place, or its next press would join up with its last.
pub fn forget_moves() { @moves = [:cut_off] }

// On a Mac, Ctrl-click opens a menu, and its release may never be heard.
pub fn press(event: PointerEvent) {
  if event.button == 0 and not event.ctrl and @pressing_id is none { @pressing_id = event.id }
  follow(event)
}

pub fn release(event: PointerEvent) {
  if @pressing_id == event.id { @pressing_id = none }
  follow(event)
}

// The browser has taken the pointer over, as it does for an incoming call.
pub fn cancel(event: PointerEvent) {
  if @pressing_id == event.id { @moves.push(:cut_off) }
  release(event)
}

pub fn follow(event: PointerEvent) {
  window_size = vec2(F32(event.width), F32(event.height))
  place = framing.place_of(vec2(F32(event.x), F32(event.y)), window_size)
  match @pressing_id {
    some(id) => if id == event.id { @moves.push(:pressing(place)) }
    none => @moves.push(if event.touch { :away } else { :over(place) })
  }
}

pub fn leave() {
  if @pressing_id is none { @moves.push(:away) }
}
