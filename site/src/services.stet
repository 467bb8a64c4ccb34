// The endless list of trains that the station would like to run.
import ./evening { trains_an_evening }
import ./train { Service }
import ./week { Day }

pub const destinations: List<Text> = [
  "GREAT SHIVERING",
  "NETHER MITTENS",
  "FROSTWICK SANDS",
  "LITTLE HOPE HALT",
  "SLUSH-ON-SEA",
  "MUCH WAITING",
  "CHILBLAIN CROSS",
  "UPPER DRIFTING",
  "ST BRRRIDGET",
  "THAWLESS MOOR",
  "SNEEZEBY",
  "LONG SUFFERING",
  "ICICLE PARKWAY",
  "OLD GRITTING",
  "BLEAK PROSPECT",
  "NUMBTHUMB BAY",
  "DITHERING MAGNA",
  "SLEETHORPE",
  "WOOLLY BOTTOM",
  "INVERSNIFFLE",
  "EVENTUALLY",
  "COCOA JUNCTION",
  "FLURRY ST EDMUND",
  "KIRKBY TOBOGGAN",
  "WORSE WEATHERBY",
  "LOWER SPIRITS",
  "PORT PERHAPS",
  "ABERBLIZZARD",
  "MUFFLERS END",
  "STANDING STILL",
  "RIME REGIS",
  "NOWHERE CENTRAL",
  "CHATTERING",
  "SCARFBOROUGH",
  "DISTANT SPRING",
  "HAILSTONE HEATH",
  "TARRY-BY-THE-WAY",
]

const first_due = 17 * 60 + 2

// An evening's trains are due about seven minutes apart. The destinations come round in turn, from
// one evening to the next.
pub fn numbered(number: Int) -> Service {
  place = number.floor_mod(trains_an_evening)
  Service {
    destination: destinations[number.floor_mod(destinations.size)],
    due: first_due + place * 7 + place % 3,
  }
}

pub fn night_train(day: Day) -> Service {
  destination = if day == :friday { "THE WEEKEND" } else { day.next().title }
  Service { destination, due: 23 * 60 + 59, is_night_train: true }
}
