// A mitten, which ploughs snow when it's dragged slowly, flings it when it's dragged fast, and
// starts a slide when it pats a drift. It only ever moves snow somewhere else.
import shading { Vec2, vec2 }
import ./board { Tile }
import ./dice { Dice }
import ./face { Face }
import ./ledges { Ledges, Wearer }
import ./palette
import ./picture { Picture }
import ./slides { Slides }
import ./snow { Flight, Snow }
import ./wool

// Places are in tiles, and may be off the board.
pub type Hand = away | over(Vec2) | pressing(Vec2)

// The hand took this many ticks to get here from its last place, which it may have patted.
data Move { hand: Hand, ticks: F32, is_pat: Bool }

// These are in tiles a tick.
const flinging_speed: F32 = 2
const fastest_fling: F32 = 3

// `moves` are those that the hand has made since the last tick.
pub type Mitten { pub readonly wearer: Wearer, hand: Hand = :away, moves: List<Move> = [] }

pub fn Mitten.new(wearer: Wearer) -> Mitten { Mitten { wearer } }

pub fn Mitten.move(edit self, hand: Hand, ticks: F32 = 1, is_pat: Bool = false) {
  @moves.push(Move { hand, ticks, is_pat })
}

// Where the hand is pressing, if this move would lift it from there.
pub fn Mitten.lifted_by(self, next: Hand) -> Vec2? {
  latest = @moves.last()?.hand else @hand
  if next is not :pressing(_) and latest is :pressing(place) { place } else { none }
}

// A tap counts, even if it was over before this tick.
pub fn Mitten.is_in_use(self) -> Bool {
  @hand is :pressing(_) or @moves.any(move => move.hand is :pressing(_))
}

// It isn't pressing on the board, and isn't about to.
pub spec fn Mitten.is_idle(self) -> Bool {
  @hand is not :pressing(_) and every move in @moves { move.hand is not :pressing(_) }
}

pub spec fn Mitten.keeps_warm_only_by_pressing(self, ledges: Ledges) -> Bool {
  @hand is :pressing(_) or ledges.is_released_by(@wearer)
}

pub fn Mitten.step(
  edit self,
  edit snow: Snow,
  edit ledges: Ledges,
  edit cracks: Slides,
  edit dice: Dice,
) {
  claim if (old self).is_idle() { identical(snow, old snow) and Snow.shove never called }
  claim if (old self).is_idle() { identical(ledges, old ledges) }
  claim snow.has_flakes_of(old snow) and cracks.has_cracks_of(old cracks)
  claim ledges.has_letters_of(old ledges)
  claim @wearer == old @wearer and ledges.has_other_press_of(old ledges, @wearer)
  claim if (old self).keeps_warm_only_by_pressing(old ledges) {
    @keeps_warm_only_by_pressing(ledges)
  }

  if @moves.is_empty() { @move(copy @hand) }
  for move in replace(edit @moves, []) {
    invariant if (old self).is_idle() {
      @hand is not :pressing(_) and identical(snow, old snow) and Snow.shove never called
    }

    match (@hand, move.hand) {
      (:pressing(from), :pressing(to)) => {
        velocity = (to - from) / move.ticks
        for center in places_between(from, to) {
          press(edit snow, edit ledges, @wearer, center, velocity, edit dice)
        }
      }
      (:pressing(center), _) if move.is_pat => { pat(edit snow, edit cracks, center, edit dice) }
      else => {}
    }

    if @hand is :pressing(_) and move.hand is not :pressing(_) { ledges.release(@wearer) }
    @hand = move.hand
  }
}

// They're close enough together that even the fastest stroke misses nothing.
fn places_between(from: Vec2, to: Vec2) -> List<Vec2> {
  steps = ((to - from).length() / 2).ceil().to_int_clamped(1, 1000)
  List.filled_by(steps + 1, k => from.mix(to, F32(k) / F32(steps)))
}

// Knocks off the snow under the mitten, even if it's frozen on, and cracks the snow around it.
fn pat(edit snow: Snow, edit cracks: Slides, center: Vec2, edit dice: Dice) {
  wool.each_stitch(center, (tile, _) => {
    if snow.is_lying(tile) { slides.loosen(edit snow, tile, edit dice) }
  })

  for tile in board.tiles_around(center, 9, 9) { cracks.crack(tile, 45) }
}

fn press(
  edit snow: Snow,
  edit ledges: Ledges,
  wearer: Wearer,
  center: Vec2,
  velocity: Vec2,
  edit dice: Dice,
) {
  claim ledges.has_other_press_of(old ledges, wearer)

  mitten: ProofOnly<Vec2> = proof_only(center)
  wool.each_stitch(center, (tile, _) => {
    ledges.warm(tile, wearer)

    // Most powder slips past, or a fast stroke would carry a whole drift off the side of the board.
    slips_past = snow.at(tile) is :flying(flight)
      and (flight.kind is :outbound or (flight.kind is :powder and dice.chance(0.9)))
    if snow.has_flake(tile) and not slips_past {
      way = way_out(snow, center, tile, velocity, edit dice) else [tile]
      snow.shove(way, mitten)
      launch(edit snow, way[way.size - 1], velocity, edit dice)
    }
  })
}

// The way to the first free tile ahead of the mitten, or none if the edge of the board comes first.
fn way_out(snow: Snow, center: Vec2, start: Tile, velocity: Vec2, edit dice: Dice) -> List<Tile>? {
  proved require wool.covers(center, start)
  claim if result is some(way) { snow.is_way_out(way, center) and way[0] == start }

  scatter = vec2(dice.between(-0.4, 0.4), dice.between(-0.7, 0.2))
  heading =
    try (velocity.normalize_or_zero() + (start.place() - center) * 0.04 + scatter).normalize()
  var place = start.place(), way: List<Tile> = [start]
  loop {
    invariant snow.is_way_out(way, center) and way[0] == start
    invariant snow.has_flake(way[way.size - 1]) or wool.covers(center, way[way.size - 1])

    place += heading
    tile = way[way.size - 1].toward(try Tile.nearest(place))
    way.push(tile)
    if not snow.has_flake(tile) and not wool.covers(center, tile) { return way }
  }
}

fn launch(edit snow: Snow, tile: Tile, velocity: Vec2, edit dice: Dice) {
  speed = velocity.length()
  if speed < flinging_speed {
    return snow.change(tile, :flying(Flight { velocity: vec2(0, 0.5) }))
  }

  along = velocity * (min(speed, fastest_fling) / speed * dice.between(0.3, 1.1))
  slides.throw(edit snow, tile, along + vec2(0, dice.between(-1, 0.5)), edit dice)
}

// `yarns` has a face for each kind of stitch. A mitten that only hovers is dim.
pub fn Mitten.paint(self, edit picture: Picture, yarns: [Face]) {
  (center, strength) = match @hand {
    :away => return
    :over(place) => (place, F32(0.4))
    :pressing(place) => (place, F32(1))
  }

  wool.each_stitch(center, (tile, stitch) => {
    picture.set(tile, face.hurried(face.mix(palette.blank, yarns[Int(stitch)], strength)))
  })
}
