// An evening's account of the minutes that its trains have lost.
import ./week { Day }

pub const trains_an_evening = 18

pub data Charge { destination: Text, minutes: Size }

// The charges are in order of departure, and from the top row down within a tick.
pub data Evening { day: Day, charges: List<Charge> = [] }

pub fn Evening.to_go(self) -> Int { trains_an_evening - @charges.size }

pub fn Evening.minutes_lost(self) -> Int { @charges.sum(charge => Int(charge.minutes)) }

pub fn Evening.header(self) -> Text {
  "{@day.title.first_bytes(3)}: {@to_go()} TO GO, {@minutes_lost()} MINS LOST"
}
