// An evening's account of the minutes that its trains have lost.

pub const trains_an_evening = 18

pub data Charge { destination: Text, minutes: Size }

// The charges are in order of departure, and from the top row down within a tick.
pub data Evening { charges: List<Charge> = [] }

pub fn Evening.to_go(self) -> Int { trains_an_evening - @charges.size }

pub fn Evening.minutes_lost(self) -> Int { @charges.sum(charge => Int(charge.minutes)) }

pub fn Evening.header(self) -> Text { "MON: {@to_go()} TO GO, {@minutes_lost()} MINS LOST" }
