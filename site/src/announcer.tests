import ./services

const late = News { topic: :delay, destination: "SNEEZEBY", minutes: 45 }

fn next_page(edit announcer: Announcer) -> Text {
  announcer.step()
  while announcer.age > 0 { announcer.step() }
  announcer.page
}

test "every page fits the board, in characters that the font has" {
  destination =
    services.destinations.max_by(name => Font.small.width_of(name)) else panic("no names")
  for line in script.lines(each(Topic.all), each(Mood.all)) {
    for page in pages_of(line, News { ..late, destination, minutes: 368 }) {
      expect (page, Font.small.width_of(page) <= columns - 2) == (page, true)
      expect page.bytes.all(
        character => character == ' ' or Font.small.glyph(character).dots.size > 0
      )
    }
  }
}

test "a delay waits its turn, and a departure doesn't" {
  var announcer = Announcer()
  announcer.hear(late)
  expect announcer.page == script.welcome
  expect next_page(edit announcer) == "SNEEZEBY IS DELAYED BY 45 MINUTES."
  announcer.hear(late)
  expect next_page(edit announcer) == "PLEASE DO NOT TAP THE DRIFTS. THEY MAY SLIDE."
  announcer.hear(News { ..late, topic: :departure })
  expect announcer.page == "SNEEZEBY IS NOW DEPARTING. STAND CLEAR."
}

test "the announcer only ever grows wearier" {
  var announcer = Announcer(), moods = List<Mood>()
  for _ in 0..200 {
    if moods.last() != announcer.mood() { moods.push(announcer.mood()) }
    _ = next_page(edit announcer)
  }

  expect moods == [:brisk, :strained, :weary, :resigned]
}
