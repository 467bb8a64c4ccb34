// What each row says, and where. The snow lies on the same labels that the board shows.
import ./board { Row, columns }
import ./font { Font, Label }
import ./train { Train, arriving_ticks, clatter_ticks, leaving_ticks }

pub const margin = 6
pub const name_left = 47

fn expected_time(train: Train) -> Text {
  minutes = train.service.due + train.delay
  "{(minutes / 60 % 24).zero_pad(2)}:{(minutes % 60).zero_pad(2)}"
}

pub fn in_words(train: Train) -> Text {
  status = match train.stage {
    :arriving(_) => "arriving"
    :waiting => "{train.delay.with_noun("minute", "minutes")} late"
    :leaving(_) | :gone => "departing"
  }

  "{expected_time(train)} to {train.service.destination}, {status}"
}

pub fn time(train: Train, row: Row) -> Label {
  spec minute_of_day = (train.service.due + train.delay) % 1440
  claim result.text == "{(minute_of_day / 60).zero_pad(2)}:{(minute_of_day % 60).zero_pad(2)}"

  Label { text: expected_time(train), font: :tall, left: margin, top: board.letter_top(row) }
}

// This takes the time's place while a train pulls out.
pub fn cost(train: Train, row: Row) -> Label {
  claim result.text == "+{train.cost}"

  Label { ..time(train, row), text: "+{train.cost}" }
}

pub fn name(train: Train, row: Row) -> Label {
  left = name_left + travel(train)
  Label { text: train.service.destination, font: :tall, left, top: board.letter_top(row) }
}

// The tall font has a steam engine in place of ">", to pull a name that's on the move.
pub fn engine_for(pulled: Label) -> Label {
  Label { ..pulled, text: ">", left: pulled.right() + 3 }
}

// How far a name is from its place. It brakes as it comes in, and gathers speed as it leaves.
fn travel(train: Train) -> Int {
  match train.stage {
    :arriving(ticks) => -columns * (arriving_ticks - ticks).pow(2) / arriving_ticks.pow(2)
    :waiting => 0
    :leaving(ticks) => columns * ticks.pow(2) / leaving_ticks.pow(2)
    :gone => columns
  }
}

// This is blank until the train is late.
pub fn delay(train: Train, row: Row) -> Label {
  claim if train.delay == 0 { result.text == "" } else { result.text == "+{train.delay}" }

  flush_right(if train.delay == 0 { "" } else { "+{train.delay}" }, :tall, board.letter_top(row))
}

pub fn report_line(text: Str, row: Row) -> Label {
  Label { text, font: :tall, left: margin, top: board.letter_top(row) }
}

pub fn flush_right(text: Str, font: Font, top: Int) -> Label {
  Label { text, font, left: columns - margin - font.width_of(text), top }
}

// The labels that stand still, which are those that snow can lie on.
pub fn standing(train: Train, row: Row) -> List<Label> {
  match train.stage {
    :arriving(_) => [time(train, row)]
    :waiting => [time(train, row), name(train, row), delay(train, row)]
    :leaving(_) | :gone => []
  }
}

// A clatter runs along its row from left to right, at this many tiles a tick.
pub const clatter_speed = columns / clatter_ticks

// The column that a clatter has reached, or none if the row is quiet.
pub fn clatter_front(train: Train) -> Int? {
  if train.clatter == 0 { none } else { (clatter_ticks - train.clatter) * clatter_speed }
}
