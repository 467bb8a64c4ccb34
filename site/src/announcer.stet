// The voice along the foot of the board. It takes the best of the news, and tires as it goes.
import ./board { Row, columns }
import ./font { Font, Label }
import ./palette
import ./picture { Picture }
import ./script { Mood, Topic }
import ./timetable { Timetable }
import ./train { Train }

const announcements_per_mood = 13

// The welcome has longer on the board, and the porter doesn't interrupt the offer of another try.
pub table PageKind | ticks: Int {
  news             | 135
  welcome          | 240
  offer            | 135
}

pub data Page { text: Text, kind: PageKind = :news }

const welcome =
  pages_of(script.greeting(:monday), none).map(page => Page { ..page, kind: :welcome })

// News of a train only names its row, since the delay may have changed again by the time that it's
// read out. If the train has gone by then, there's small talk instead.
pub data News { topic: Topic, row: Row? = none }

// `age` is how many ticks the page has been up. `counts` has how often each topic has been spoken
// of.
pub type Announcer {
  pub readonly page: Page = welcome[0],
  later_pages: List<Page> = welcome[1..],
  pub readonly age: Int = 0,
  next: News = News { topic: :small_talk },
  last_topic: Topic = :small_talk,
  counts: Map<Topic, Int> = Map(),
}

pub fn Announcer.new() -> Announcer { Announcer {} }

// If the offer of another try was up, it still is, and has as long left.
pub spec fn Announcer.has_offer_of(self, before: Announcer) -> Bool {
  before.page.kind != :offer or (@page == before.page and @age == before.age)
}

// Delays and avalanches never stop, so they have to take turns with small talk.
pub fn Announcer.hear(edit self, news: News, timetable: Timetable) {
  claim if news.topic is :delay | :avalanche | :porter { @has_offer_of(old self) }

  if news.topic is :porter and @page.kind is :offer {
    // He goes unannounced, and there's no more need to ask for a sweep.
    @later_pages.clear()
  } else if news.topic.urgency == script.interrupts {
    @announce(news, timetable)
  } else if @last_topic is not :delay | :avalanche and news.topic.urgency >= @next.topic.urgency {
    @next = news
  }
}

// The page that has just gone up waits until the offer has been read.
pub fn Announcer.offer_first(edit self) {
  @later_pages.insert(0, replace(edit @page, Page { text: script.offer, kind: :offer }))
  @age = 0
}

pub fn Announcer.step(edit self, timetable: Timetable) {
  claim if old @age + 1 < 135 { @page == old @page and @age == old @age + 1 }

  @age += 1
  if @age < @page.kind.ticks { return }
  if @later_pages.is_empty() { return @announce(copy @next, timetable) }
  (@page, @age) = (@later_pages.remove(0), 0)
}

fn Announcer.mood(self) -> Mood {
  Mood.all.get(@counts.values().sum() / announcements_per_mood) else :resigned
}

fn Announcer.announce(edit self, news: News, timetable: Timetable) {
  train = if news.row is some(row) { timetable.trains[row] } else { none }
  topic: Topic = if news.row is not none and train is none { :small_talk } else { news.topic }
  lines = script.lines(topic, @mood(), timetable.evening.day)
  count = @counts.get(topic) else 0
  @counts[topic] = count + 1
  @later_pages = pages_of(lines[count % lines.size], train)
  (@page, @age) = (@later_pages.remove(0), 0)
  (@last_topic, @next) = (topic, News { topic: :small_talk })
}

fn pages_of(line: Str, subject: Train?) -> List<Page> {
  var filled_in: Text = line
  if subject is some(train) {
    delay = train.delay.with_noun("MINUTE", "MINUTES")
    filled_in = line.replace("@", train.service.destination).replace("#", delay)
  }

  filled_in.split('|').list().map(text => Page { text })
}

// A page is spelled out from left to right, in front of the snow so that it can always be read.
pub fn Announcer.paint(self, edit picture: Picture) {
  picture.fill_lines(board.lines - 9, board.lines, palette.card)
  left = (columns - Font.small.width_of(@page.text)) / 2
  text = @page.text.first_bytes(@age * 3)
  picture.write(Label { text, font: :small, left, top: board.lines - 7 }, palette.gleam)
}
