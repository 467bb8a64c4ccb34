// All that the announcer can say. In a line, @ stands for a destination and # for its delay, as in
// "12 MINUTES", and | starts a new page.
import ./services
import ./week { Day }

pub type Mood = brisk | strained | weary | resigned

// News with this urgency can be seen happening right now, so it's said at once.
pub const interrupts = 3

// Any other news waits for the announcer to finish, and only the most urgent of it is then said.
pub table Topic | urgency: Int {
  small_talk    | 0
  delay         | 1
  avalanche     | 2
  porter        | interrupts
  departure     | interrupts
  miracle       | interrupts
  night_train   | interrupts
  booking       | interrupts
  greeting      | interrupts
  left_behind   | interrupts
}

pub const offer: Text = "TO TRY AGAIN, PRESS R OR TAP THE TOP LINE."

pub fn lines(topic: Topic, mood: Mood, day: Day) -> List<Text> {
  match topic {
    :small_talk => small_talk(mood)
    :delay => delays(mood)
    :avalanche => avalanches(mood)
    :porter => porters(mood)
    :departure => departures(mood)
    :miracle => ["@ HAS LEFT ON TIME.|THERE WILL BE AN INQUIRY."]
    :night_train => ["PLEASE SWEEP THE NIGHT TRAIN TO @."]
    :booking => ["{day.title} AGAIN, THEN."]
    :greeting => [greeting(day)]
    :left_behind => ["{services.night_train(day).destination} HAS LEFT WITHOUT US."]
  }
}

// Monday's is the welcome that opens every visit.
pub table greeting(day: Day) -> Text {
  :monday    => "DRAG THE MITTEN ALONG A ROW TO FREE ITS TRAIN|OR PRESS 1 TO 6 TO SEND THE PORTER"
  :tuesday   => "WELCOME TO TUESDAY. A FRESH START FOR US ALL!"
  :wednesday => "GOOD EVENING. IT IS, SOMEHOW, ONLY WEDNESDAY."
  :thursday  => "THURSDAY. I SLEPT IN LOST PROPERTY AGAIN."
  :friday    => "FRIDAY. SNOW. TRAINS. YOU KNOW THE REST."
}

fn small_talk(mood: Mood) -> List<Text> {
  match mood {
    :brisk => [
      "PLEASE DO NOT TAP THE DRIFTS. THEY MAY SLIDE.",
      "A TRAIN MAY LEAVE ONCE ITS WHOLE ROW IS CLEAR.",
      "SOME SNOW HAS ENTERED THE DEPARTURE BOARD.|A GOOD SERVICE IS OPERATING IN THEORY.",
    ]
    :strained => [
      "THE TRACKS ARE CLEAR. THE TRAINS ARE READY.|IT IS JUST THE BOARD.",
      "PLEASE DO NOT LEAVE SNOW UNATTENDED.",
      "WOULD WHOEVER LEFT THE LID OPEN|PLEASE COME TO THE INFORMATION DESK.",
      "A SLOW MITTEN PLOUGHS. A FAST ONE MAKES A MESS.",
    ]
    :weary => [
      "THE BUFFET HAS RUN OUT OF SOUP.|THE SOUP WAS ALL I HAD TO LOOK FORWARD TO.",
      "MY SHIFT ENDED AT SIX.",
      "THE REPLACEMENT BUS IS ON ANOTHER BOARD.|IT IS SNOWING IN THAT ONE TOO.",
      "THEY SAY NO TWO FLAKES ARE ALIKE.|THESE ARE ALL SQUARE.",
      "I WAS GOING TO BE ON THE RADIO, YOU KNOW.",
    ]
    :resigned => [
      "IT IS QUITE PRETTY, I SUPPOSE.",
      "THE WAITING ROOM HAS ELECTED A MAYOR.",
      "SPRING IS EXPECTED AT PLATFORM 4.|SPRING IS DELAYED.",
      "IS ANY OF US REALLY GOING ANYWHERE?",
      "I HAVE NAMED THAT FLAKE GERALD.|GOODBYE, GERALD.",
      "BING BONG.|SORRY. THERE WAS NOTHING ELSE.",
      "THE TIMETABLE IS NOW SHELVED UNDER FICTION.",
      "THE COUPLE WHO MET IN THE TICKET QUEUE|WOULD LIKE TO ANNOUNCE THEIR ENGAGEMENT.",
      "IF YOU NEED ME, I AM UNDER THE LOST COATS.",
      "THANK YOU FOR STAYING. I MEAN THAT.",
    ]
  }
}

fn delays(mood: Mood) -> List<Text> {
  match mood {
    :brisk => [
      "@ IS DELAYED BY #.",
      "WE APOLOGISE FOR THE SNOW ON @.",
      "@ IS DELAYED BY ITS OWN SNOW.",
    ]
    :strained => [
      "@ IS NOW # LATE.|THIS IS DUE TO THE PREVIOUS ANNOUNCEMENT.",
      "@ HAS THE WRONG KIND OF SNOW.",
      "WE ARE, AGAIN, SORRY ABOUT @.",
    ]
    :weary => [
      "@. #. YOU KNOW WHY.",
      "DO YOU REALLY NEED TO GO TO @?",
      "@ IS UNDER THERE SOMEWHERE.",
    ]
    :resigned => [
      "@ IS MORE OF AN IDEA NOW.",
      "#. BUT THEN, WHAT IS A MINUTE?",
      "I WENT TO @ ONCE.|YOU ARE NOT MISSING MUCH.",
      "@: NO.",
    ]
  }
}

fn avalanches(mood: Mood) -> List<Text> {
  match mood {
    :brisk => ["PLEASE STAND BACK FROM THE AVALANCHE.", "SOME DELAYS ARE MOVING TO A LOWER ROW."]
    :strained => ["THIS AVALANCHE CALLS AT ALL ROWS.", "PLEASE HAND ANY LOOSE LETTERS TO STAFF."]
    :weary => ["THERE GO THE VOWELS.", "THE AVALANCHE, AT LEAST, IS ON TIME."]
    :resigned => ["WHEEE.", "DOWN IT ALL COMES.", "I HAD ONLY JUST PUT THOSE LETTERS BACK."]
  }
}

fn porters(mood: Mood) -> List<Text> {
  match mood {
    :brisk => ["A PORTER WILL NOW DEMONSTRATE THE MITTEN."]
    :strained => ["NORMAN TO @, PLEASE.|BRING THE MITTEN."]
    :weary => ["NORMAN. MITTEN. @.", "NORMAN CAN NO LONGER FEEL HIS THUMB."]
    :resigned => [
      "NORMAN STILL BELIEVES.",
      "ONE MUST IMAGINE NORMAN HAPPY.",
      "OH, GO ON THEN, NORMAN.",
    ]
  }
}

fn departures(mood: Mood) -> List<Text> {
  match mood {
    :brisk => ["@ IS NOW DEPARTING. STAND CLEAR.", "@ IS AWAY. HAVE A WARM JOURNEY."]
    :strained => [
      "@ HAS LEFT. ITS SNOW HAS NOT.",
      "@ IS AWAY.|OUR THOUGHTS ARE WITH EVERYTHING UNDERNEATH.",
    ]
    :weary => ["@ HAS GONE. I HOPE YOU WERE ON IT.", "THAT WAS @. THERE IS ALWAYS ANOTHER."]
    :resigned => [
      "GO, @. SAVE YOURSELF.",
      "TAKE ME WITH YOU, @.",
      "SO THAT IS WHAT THEY LOOK LIKE MOVING.",
      "TELL THEM ABOUT US IN @.",
    ]
  }
}
