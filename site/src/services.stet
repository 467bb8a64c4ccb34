// The endless list of trains that the station would like to run.
import ./train { Service }

pub const destinations: List<Text> = [
  "GREAT SHIVERING",
  "NETHER MITTENS",
  "FROSTWICK SANDS",
  "LITTLE HOPE HALT",
  "SLUSH-ON-SEA",
  "MUCH WAITING",
  "CHILBLAIN CROSS",
  "UPPER DRIFTING",
  "ST BRRRIDGET",
  "THAWLESS MOOR",
  "SNEEZEBY",
  "LONG SUFFERING",
  "ICICLE PARKWAY",
  "OLD GRITTING",
  "BLEAK PROSPECT",
  "NUMBTHUMB BAY",
  "DITHERING MAGNA",
  "SLEETHORPE",
  "WOOLLY BOTTOM",
  "INVERSNIFFLE",
  "EVENTUALLY",
  "COCOA JUNCTION",
  "FLURRY ST EDMUND",
  "KIRKBY TOBOGGAN",
  "WORSE WEATHERBY",
  "LOWER SPIRITS",
  "PORT PERHAPS",
  "ABERBLIZZARD",
  "MUFFLERS END",
  "STANDING STILL",
  "RIME REGIS",
  "NOWHERE CENTRAL",
  "CHATTERING",
  "SCARFBOROUGH",
  "DISTANT SPRING",
  "HAILSTONE HEATH",
  "TARRY-BY-THE-WAY",
]

const first_due = 17 * 60 + 2

// Trains are due about seven minutes apart, and the destinations come round in turn.
pub fn numbered(number: Int) -> Service {
  Service {
    destination: destinations[number.floor_mod(destinations.size)],
    due: (first_due + number * 7 + number % 3).floor_mod(24 * 60),
  }
}
