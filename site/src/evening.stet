// An evening's account of the minutes that its trains have lost.
import ./week { Day }

pub const trains_an_evening = 18

pub data Charge { destination: Text, minutes: Size }

// The charges are in order of departure, and from the top row down within a tick. A retry has the
// same trains as the evening before it.
pub data Evening { day: Day, is_retry: Bool = false, charges: List<Charge> = [] }

pub fn Evening.to_go(self) -> Int { trains_an_evening - @charges.size }

pub fn Evening.minutes_lost(self) -> Size { @charges.sum(charge => Int(charge.minutes)) }

pub fn Evening.header(self) -> Text {
  spec total = @charges.sum(charge => Int(charge.minutes))
  claim result == "{@day.title.first_bytes(3)}: {18 - @charges.size} TO GO, {total} MINS LOST"

  "{@day.title.first_bytes(3)}: {@to_go()} TO GO, {@minutes_lost()} MINS LOST"
}

// Of equally bad trains, this is the one that was charged first.
fn Evening.worst(self) -> Charge {
  claim any at in 0..@charges.size {
    @charges[at] == result and every earlier in @charges[..at] { earlier.minutes < result.minutes }
  }

  claim every charge in @charges { charge.minutes <= result.minutes }

  @charges.max_by(charge => charge.minutes) else panic("no train has departed")
}

// There's a line for each row but the night train's. `to_beat` is the day's best before tonight.
pub fn Evening.report(self, to_beat: Size?) -> List<Text> {
  spec total = @charges.sum(charge => Int(charge.minutes))
  claim result.size == 5 and result[1] == "{total} MINS LOST"
  claim if to_beat is some(best) and total >= best {
    result[4] == "BEST {@day.title}: {best}"
  } else {
    result[4] == "YOUR BEST {@day.title} YET"
  }

  worst = @worst()
  [
    "{@day.title} IS OVER",
    "{@minutes_lost()} MINS LOST",
    "WORST: +{worst.minutes} {worst.destination}",
    "{@charges.count(charge => charge.minutes == 0)} LEFT ON TIME",
    if to_beat is some(best) and best <= @minutes_lost() {
      "BEST {@day.title}: {best}"
    } else {
      "YOUR BEST {@day.title} YET"
    },
  ]
}
