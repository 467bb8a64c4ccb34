// Norman, the porter. If nobody has helped for a while, he sweeps the latest train's row himself.
// His mitten works just as the viewer's does.
import shading { sin, vec2 }
import ./board { Row, columns }
import ./mitten { Hand }

const first_patience_ticks = 540
const patience_ticks = 1000

// He starts and finishes this many tiles off the board.
const run_up: F32 = 10

pub type Porter = resting(ticks_left: Int) | sweeping(row: Row, x: F32)

pub fn Porter.new() -> Porter { :resting(first_patience_ticks) }

pub fn Porter.is_impatient(self) -> Bool { self is :resting(0) }

// Somebody else is dealing with it, so he can sit down for longer.
pub fn Porter.reassure(edit self) {
  if self is :resting(_) { self = :resting(patience_ticks) }
}

// Returns false if he's already busy.
pub fn Porter.send_to(edit self, row: Row) -> Bool {
  if self is :sweeping(_, _) { return false }
  self = :sweeping(row, -run_up)
  true
}

// Returns where his hand now is. He ploughs at first, and finishes with a flourish.
pub fn Porter.step(edit self) -> Hand {
  self = match self {
    :resting(ticks_left) => :resting(max(ticks_left - 1, 0))
    :sweeping(_, x) if x > F32(columns) + run_up => :resting(patience_ticks)
    :sweeping(row, x) => :sweeping(row, x + 1 + x * 0.012)
  }

  :sweeping(row, x) = self else return :away
  :pressing(vec2(x, F32(board.letter_top(row)) + 1.4 * sin(x * 0.12)))
}
