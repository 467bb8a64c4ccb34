import shading { Vec2 }
import ./board { Tile }
import ./drifts
import ./font { Label }
import ./ledges { Ledges }
import ./mitten { Hand }
import ./pointer { Move }
import ./press { Ending, Outcome, Position, Press }
import ./services
import ./snow { Cell, Flight, Snow }
import ./timetable { Timetable }
import ./train { Service, Train }
import ./week { Day }

pub fn tile(x: Int, y: Int) -> Tile { Tile.at(x, y) else panic("that's off the board") }

// Even a test has to bring its snow in at the top, and pass it down. That lifts the rest of the
// column by a tile, so the air that it displaced is then passed up.
pub fn put(edit snow: Snow, at: Tile, state: Cell) {
  if state is :air or snow.has_flake(at) { return }
  snow.enter(at.x, Flight { velocity: Vec2.zero() })
  for y in 0..at.y { snow.swap(tile(at.x, y), tile(at.x, y + 1)) }
  for y in reverse 1..at.y { snow.swap(tile(at.x, y), tile(at.x, y - 1)) }
  snow.change(at, state)
}

// Lays a block of snow whose lowest line is just above `floor`.
pub fn heap(edit snow: Snow, left: Int, width: Int, floor: Int, depth: Int) {
  for y in floor - depth..floor {
    for x in left..left + width { put(edit snow, tile(x, y), :lying(drifts.full_grip)) }
  }
}

pub fn ledges_under(text: Str, left: Int, top: Int) -> Ledges {
  var ledges = Ledges()
  ledges.follow([Label { text, font: :tall, left, top }])
  ledges
}

pub fn train_on(timetable: Timetable, row: Int) -> Train {
  timetable.trains[row] else panic("that row has no train")
}

// Each row has ten flakes for each of its minutes.
pub fn snow_for(minutes: [Int]) -> Snow {
  var snow = Snow()
  for row, width in minutes {
    heap(edit snow, 50, width, board.row_end(board.Row(row)), 10)
  }

  snow
}

// What a mouse makes of these hands, if each of its presses ends in this way.
pub fn mouse_moves(hands: [Hand], ending: Ending = :lifted) -> List<Move> {
  var held: Press? = none, moves = List<Move>()
  for hand in hands {
    var outcome = Outcome.nothing
    if hand is :pressing(place) {
      var pressed = held else Press(Position { place })
      pressed.move_to(Position { place })
      held = pressed
    } else if held.take() is some(ended) {
      outcome = ended.outcome(ending)
    }

    moves.push(Move { hand, outcome })
  }

  moves
}

// There's one for each destination.
pub fn all_services() -> List<Service> {
  List.filled_by(services.destinations.size, services.numbered) + Day.all.map(services.night_train)
}
