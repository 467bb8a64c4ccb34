import ./helpers { all_services, snow_for }
import ./week { Day }

// Only the second train is late.
fn late_by(minutes: Int) -> Timetable {
  var timetable = Timetable()
  _ = timetable.step(snow_for([0, minutes]))
  timetable
}

fn next_page(edit announcer: Announcer, timetable: Timetable) -> Text {
  announcer.step(timetable)
  while announcer.age > 0 { announcer.step(timetable) }
  announcer.page.text
}

test "every page fits the board, in characters that the font has" {
  var buried = Train.waiting(each(all_services()))
  _ = buried.step(columns * board.row_height)
  (topic, mood) = (each(Topic.all), each(Mood.all))
  for line in [script.offer] + Day.all.flat_map(day => script.lines(topic, mood, day)) {
    for page in pages_of(line, buried) {
      expect (page, Font.small.width_of(page.text) <= columns - 2) == (page, true)
      expect page.text.replace(" ", "").bytes
        .all(character => Font.small.glyph(character).dots.size > 0)
    }
  }
}

test "a delay waits its turn and is read out as it then stands, and a departure interrupts" {
  var announcer = Announcer()
  announcer.hear(News { topic: :delay, row: 1 }, late_by(70))
  expect announcer.page.text == welcome[0].text
  expect next_page(edit announcer, late_by(70)) == welcome[1].text
  expect next_page(edit announcer, late_by(45)) == "NETHER MITTENS IS DELAYED BY 45 MINUTES."
  announcer.hear(News { topic: :delay, row: 1 }, late_by(60))
  expect next_page(edit announcer, late_by(60)) == "PLEASE DO NOT TAP THE DRIFTS. THEY MAY SLIDE."
  announcer.hear(News { topic: :departure, row: 5 }, Timetable())
  expect announcer.page.text == "MUCH WAITING IS NOW DEPARTING. STAND CLEAR."
}

test "a delay that has shrunk to a minute is read out in the singular" {
  var announcer = Announcer()
  announcer.hear(News { topic: :delay, row: 1 }, late_by(70))
  expect next_page(edit announcer, late_by(70)) == welcome[1].text
  expect next_page(edit announcer, late_by(1)) == "NETHER MITTENS IS DELAYED BY 1 MINUTE."
}

test "the announcer only ever grows wearier" {
  var announcer = Announcer(), moods = List<Mood>()
  for _ in 0..200 {
    if moods.last() != announcer.mood() { moods.push(announcer.mood()) }
    _ = next_page(edit announcer, Timetable())
  }

  expect moods == [:brisk, :strained, :weary, :resigned]
}

test "nothing is said about the train of a row that has none" {
  var announcer = Announcer(), timetable = Timetable()
  snow = snow_for([0, 0, 5])
  for _ in 0..1000 { _ = timetable.step(snow) }
  _ = next_page(edit announcer, timetable)

  topic = each(Topic.delay, :porter, :departure, :miracle)
  announcer.hear(News { topic, row: 0 }, timetable)
  if topic == :delay { _ = next_page(edit announcer, timetable) }
  expect announcer.page.text == "PLEASE DO NOT TAP THE DRIFTS. THEY MAY SLIDE."
}
