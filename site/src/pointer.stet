// Turns the mouse's or a finger's events into moves of the hand that wears the mitten.
import shading { vec2 }
import ./framing
import ./mitten { Hand }
import ./press { Ending, Outcome, Position, Press }

// Where the hand has gone. If that ended a press, `outcome` is what the press came to.
pub data Move { hand: Hand, outcome: Outcome = :nothing }

// Every move is kept until the next frame, so that a quick tap or flick isn't lost. There's one
// mitten, so while a press is held, any other pointers are ignored.
pub type Pointer { moves: List<Move> = [], held: Press? = none }

pub fn Pointer.new() -> Pointer { Pointer {} }

pub fn Pointer.take_moves(edit self) -> List<Move> { replace(edit @moves, []) }

pub fn Pointer.forget_moves(edit self) { @moves.clear() }

// Nothing that was done over a blank screen counts. A press that's still held brushes from where it
// is now, but can no longer be a tap.
pub fn Pointer.resume_after_blank(edit self) {
  @forget_moves()
  if edit @held is some(held) {
    held.spoil()
    @moves.push(Move { hand: :pressing(held.position.place) })
  }
}

// Ends the press, whose release went somewhere else or is going to. It comes to nothing.
pub fn Pointer.abandon(edit self) {
  if @held.take() is not none { @moves.push(Move { hand: :away }) }
}

pub fn Pointer.press(edit self, event: PointerEvent) {
  // A pointer can only go down again if it was let go.
  @abandon_press_of(event)

  // On a Mac, Ctrl-click opens a menu, and its release may never be heard.
  if event.button == 0 and not event.ctrl and @held is none {
    @held = Press(position_of(event), pointer_id: event.id, is_finger: event.touch)
  }

  @follow(event)
}

pub fn Pointer.move(edit self, event: PointerEvent, is_down: Bool) {
  if not is_down { @abandon_press_of(event) }
  @follow(event)
}

pub fn Pointer.leave(edit self, event: PointerEvent, is_down: Bool) {
  if not is_down { @abandon_press_of(event) }
  if @held is none { @moves.push(Move { hand: :away }) }
}

pub fn Pointer.release(edit self, event: PointerEvent) { @end_press(event, :lifted) }

pub fn Pointer.cancel(edit self, event: PointerEvent) { @end_press(event, :cancelled) }

fn Pointer.is_for_another(self, event: PointerEvent) -> Bool {
  @held is some(held) and held.pointer_id != event.id
}

fn Pointer.abandon_press_of(edit self, event: PointerEvent) {
  if not @is_for_another(event) { @abandon() }
}

fn Pointer.end_press(edit self, event: PointerEvent, ending: Ending) {
  if @is_for_another(event) { return }
  ended = @held.take() else return @follow(event)
  @moves.push(Move { hand: lifted_hand(event), outcome: ended.outcome(ending) })

  // A tick's time is shared among its moves, so their number sets the mitten's speed, and with it
  // where the snow goes. These endings count as two.
  if ending == :cancelled or not ended.is_whole or ended.is_still_finger() { @follow(event) }
}

fn Pointer.follow(edit self, event: PointerEvent) {
  if @is_for_another(event) { return }
  match edit @held {
    some(held) => {
      held.move_to(position_of(event))
      @moves.push(Move { hand: :pressing(held.position.place) })
    }
    none => @moves.push(Move { hand: lifted_hand(event) })
  }
}

// A finger can't hover.
fn lifted_hand(event: PointerEvent) -> Hand {
  if event.touch { :away } else { :over(position_of(event).place) }
}

fn position_of(event: PointerEvent) -> Position {
  window_size = vec2(F32(event.width), F32(event.height))
  place = framing.place_of(vec2(F32(event.x), F32(event.y)), window_size)
  Position { place, x: event.x, y: event.y }
}
