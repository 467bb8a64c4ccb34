// One press of a mouse, a pen or a finger, from when it goes down until it ends. This is the only
// place that measures a press, or says what a tap is.
import shading { Vec2 }

// A tap may move this many tiles. A finger's may move this many CSS pixels, if that's more.
const longest_tap_in_tiles: F32 = 3
const longest_finger_tap_in_pixels = 10.0

// Where a pointer is. `place` is on the board, in tiles, and `x` and `y` are in CSS pixels.
pub data Position { place: Vec2, x: F64 = 0.0, y: F64 = 0.0 }

// The browser cancels a press when it takes the pointer over, as it does for an incoming call.
pub type Ending = lifted | cancelled

// What a press comes to as it ends.
pub type Outcome =
  | nothing
  | pat  // It pats the snow.
  | tap  // It pats the snow, and on the header it also asks for a second try.

// `tiles` and `pixels` are the length of its path. It's whole if the screen hasn't been blank for
// any of it.
pub type Press {
  pub readonly pointer_id: Int,
  is_finger: Bool,
  pub readonly position: Position,
  tiles: F32 = 0,
  pixels: F64 = 0.0,
  pub readonly is_whole: Bool = true,
}

pub fn Press.new(position: Position, pointer_id: Int = 0, is_finger: Bool = false) -> Press {
  Press { pointer_id, is_finger, position }
}

pub fn Press.move_to(edit self, position: Position) {
  @tiles += (position.place - @position.place).length()
  @pixels += (position.x - @position.x).hypot(position.y - @position.y)
  @position = position
}

// The screen has been blank, so however this ends, it will come to nothing.
pub fn Press.spoil(edit self) { @is_whole = false }

pub fn Press.is_still_finger(self) -> Bool {
  @is_finger and @pixels <= longest_finger_tap_in_pixels
}

pub fn Press.outcome(self, ending: Ending) -> Outcome {
  claim (result == :tap)
    == (@is_whole and ending == :lifted and (@tiles <= 3 or (@is_finger and @pixels <= 10.0)))

  is_still = @tiles <= longest_tap_in_tiles
  match ending {
    :lifted if @is_whole and (is_still or @is_still_finger()) => :tap
    :cancelled if @is_whole and is_still => :pat
    else => :nothing
  }
}
