import ./drifts
import ./falling
import ./helpers { heap, ledges_under, mouse_moves, tile }
import ./weather { Weather }

// A drift that's six deep lies on the third row, from column 50 to column 146.
type Bench {
  snow: Snow,
  ledges: Ledges,
  mitten: Mitten = Mitten(:viewer),
  cracks: Slides = Slides(),
  dice: Dice = Dice(1),
}

const top = board.letter_top(2)

fn Bench.new() -> Bench {
  var snow = Snow()
  heap(edit snow, 50, 97, top, 6)
  Bench { snow, ledges: ledges_under("HHHHHHHHHHHHHH", 50, top) }
}

fn Bench.brush(edit self, hands: [Hand]) {
  for move in mouse_moves(hands) { @mitten.move(move.hand, is_pat: move.outcome != :nothing) }
  @mitten.step(edit @snow, edit @ledges, edit @cracks, edit @dice)
}

fn Bench.tick(edit self, hands: [Hand]) {
  @brush(hands)
  _ = @cracks.step(edit @snow, @ledges, edit @dice)
  falling.step(edit @snow, @ledges, Weather {}, edit @dice)
  drifts.hold_or_drop(edit @snow, @ledges)
}

fn Bench.lying_between(self, left: Int, right: Int) -> Int {
  @snow.tiles_where(cell => cell.is_lying()).count(flake => left <= flake.x < right)
}

fn at(x: Int, below_top: Int = 0) -> Vec2 { vec2(F32(x), F32(top + below_top)) }

fn hand_at(place: Vec2, is_pressed: Bool) -> Hand {
  if is_pressed { :pressing(place) } else { :over(place) }
}

test "a hand that only hovers moves nothing" {
  var bench = Bench()
  for x in 30..160 { bench.tick([:over(at(x))]) }
  expect bench.snow.load_on(2) == 97 * 6
}

test "a slow drag ploughs the snow into a heap ahead" {
  var bench = Bench()
  for x in 35..80 { bench.tick([:pressing(at(x))]) }

  // The mitten now covers columns 72 to 85, and the heap may curl over its tip.
  expect bench.lying_between(0, 72) == 0 and bench.lying_between(85, 100) > 15 * 6 + 40
}

test "a stroke that's over within one tick still clears all that it passed" {
  var bench = Bench()
  bench.tick([:pressing(at(30)), :pressing(at(170)), :away])
  expect bench.snow.load_on(2) == 0
}

test "a pat starts a slide that runs well past the mitten" {
  var bench = Bench()
  bench.tick([:pressing(at(100)), :over(at(100))])
  for _ in 0..40 { bench.tick([]) }
  expect bench.lying_between(65, 85) == 20
}

test "pushing up from below carves an arch, whose roof stays up" {
  var bench = Bench()
  for below in reverse 5..20 { bench.tick([:pressing(at(100, below))]) }
  for _ in 0..40 { bench.tick([:away]) }
  expect bench.snow.is_lying(tile(101, top - 5)) and not bench.snow.has_flake(tile(101, top - 2))
}

test "wherever a hand has pressed, no snow is left lying" (path: List<(u8, Bool)>) {
  var bench = Bench()
  hands = path.map(((x, is_pressed)) => hand_at(at(x), is_pressed))
  bench.brush(hands + [:away])
  for (x, is_pressed) in path {
    if is_pressed {
      wool.each_stitch(at(x), (spot, _) => { expect not bench.snow.is_lying(spot) })
    }
  }
}

test "no stroke loses a flake, even one that runs off the board" (path: List<(u8, u8, Bool)>) {
  var bench = Bench()
  bench.brush(path.map(((x, y, is_pressed)) => hand_at(vec2(F32(x) - 20, F32(y) - 60), is_pressed)))
  expect bench.snow.tiles_where(cell => cell.has_flake()).size == 97 * 6
}

// Two mittens brush three letters, which are far apart on the first row.
type Which = Int where 0 <= it < 2
type Spot = Int where 0 <= it < 3

table Pause          | ticks: Int {
  tick               | 1
  short              | 149
  almost_ten_seconds | 299
  long               | 700
}

type Action = brush(Which, Spot) | lift(Which, hovers: Bool) | pause(Pause)

// `ended` is the tick at which its press was lifted.
data Brushing { mitten: Which, spot: Spot, ended: Int? = none }

test "a letter is warm exactly until each press that brushed it has been over for ten seconds" (
  actions: List<Action>,
) {
  set_time_limit(5m)
  var snow = Snow(), ledges = ledges_under("H".repeat(30), 0, board.letter_top(0))
  var mittens = [Mitten(:viewer), Mitten(:porter)], cracks = Slides(), dice = Dice(1)
  var model = List<Brushing>(), now = 0
  for action in actions + [:pause(:long)] {
    match action {
      :brush(which, spot) => {
        // It dips down from above the board, so that it brushes nothing on the way.
        for y in [-20, Int(board.letter_top(0)), -20] {
          mittens[which].move(:pressing(vec2(F32(30 + 70 * spot), F32(y))))
        }

        model.push(Brushing { mitten: which, spot })
      }
      :lift(which, hovers) => {
        mittens[which].move(if hovers { :over(vec2(30, 20)) } else { :away })
        for edit brushing in model {
          if brushing.mitten == which and brushing.ended is none { brushing.ended = now + 1 }
        }
      }
      :pause(pause) => for _ in 0..pause.ticks {
        now += 1
        ledges.cool()
        for edit mitten in mittens { mitten.step(edit snow, edit ledges, edit cracks, edit dice) }
        for spot in 0..3 {
          is_warm =
            model.any(brushing => brushing.spot == spot and now - (brushing.ended else now) < 300)
          expect ledges.is_warm(tile(30 + 70 * spot, board.letter_top(0))) == is_warm
        }
      }
    }
  }
}
