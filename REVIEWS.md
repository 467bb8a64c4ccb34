# Reviews

## 2027-01-08, at e3603a4

One small bug was found. Nothing that was tried broke a proved rule, panicked, or gave a wrong total.

### What was tried

- **In the page:** eight evenings from Monday to a third Friday, with Wednesday and Friday booked again by tap and by R, checking each one's trains, total and saved best. Also a phone's window, a lost GPU in the middle of a drag, an early reload, and saved bests that were 0, negative or cut short. Pictures of Friday's report and of its snow pouring away looked right.
- **In Chromium, with its own mouse and key events:** letting go over the sound button or outside the window, two buttons at once, the number pad, a digit with Shift, and a key after turning on the sound.
- **In the world alone:** 41 evenings with 36 bookings, where the report's snow was always gone within 55 of the 111 ticks. 40,000 ticks of wild brushing, keys and bookings. 360 new trains across the week, of which none left unbrushed in its first four seconds of waiting. 90 of the porter's sweeps on Friday, which all freed their train.
- **Not tried:** a real GPU, phone or Mac, or listening to the sound.

### Bugs

**1. A drag along the header books the evening again, if the GPU is lost partway through it.** It's rare, since the press has to outlast the blank screen, but a booking can't be taken back.

- **Input:** at Tuesday's report, press the mouse on the header at column 58, line 4, and drag to column 80. Lose the GPU, by `tab.lose_gpu(missing_for: 0s)`, and drag on to column 107. Three seconds later, with the board back and the button still down, move to column 108. Let go 200 ms after that.
- **Right answer:** nothing is booked, and Wednesday follows. The ticket's case 5 says that a drag of 50 tiles along the header books nothing. README.md says that a press that a lost GPU cuts off books nothing.
- **What it did:** the announcer said "TUESDAY AGAIN, THEN.", and once the night train had gone, the header read "TUE: 18 TO GO, 0 MINS LOST".

### For the owner to decide

Each of these was seen, and README.md allows it.

1. **A prompt player is never told about trying again.** The offer only comes up 4.5 seconds into the report, and nothing else on the page mentions it. Pressing 6 at two or at four seconds skipped it, and so did a one-second sweep of the night train begun at three. Both are just what "PLEASE SWEEP THE NIGHT TRAIN" asks for. Should the offer always be shown?
2. **A total is lost if the page is left just after the last departure.** With the header at "MON: 0 TO GO, 254 MINS LOST" for two seconds, a reload saved no best, since the report wasn't up yet. Reloading is the way to try Monday again, so a keen player may do this. Should the total be saved as the 18th train departs?
3. **On a phone, a tap on the header has to be very still.** In a window of 390 by 800, three tiles are just over five pixels. A finger that slid 6, 8 or 10 pixels booked nothing, and one that slid 5 did book. A phone has no R to fall back on. Should a finger get more room?
4. **A long press counts as a tap.** Resting the pressed mitten on the header for nearly seven seconds, and then lifting it, booked the evening. Holding it there is also a way to keep brushed letters warm. Should a tap have to be brief?
5. **One damaged best loses them all.** With Friday saved as 900 and Monday as -1, or with the text cut short, finishing Monday replaced it all with Monday's new total. The page itself was never seen to write such text. Should the days that can still be read be kept?

## 2027-01-08, second review, at 0b2ddf7

This one looked where the first didn't, mostly by running the built site in Chromium in real time. Two small bugs were found. Nothing that was tried broke a proved rule or made the program panic. The first review's bug wasn't tried again, and the code hasn't changed since.

### What was tried

- **Starting and stopping:** dragging while the page loads, six crashes of Chromium's GPU process, leaving and coming Back, and a frozen tab.
- **Input:** a pen, two fingers, other keyboard layouts, a release that the page never hears, and 21 quick clicks on the sound button.
- **Windows:** from 1 by 1 to 9,000 by 300, at up to three pixels to a point, and a canvas of no size. Pictures of a laptop's and a phone's looked right.
- **Bests:** with the browser blocking storage, a second Tuesday was still compared with the first. Storage was also cleared during a visit.
- **Left alone, sped up, with the drawing off:** 37 minutes from Monday, in which memory stayed level, and 42 minutes of Fridays, in which the board never went 40 seconds without a departure or a new report or evening.
- **In the world alone:** taps of up to 200 ms on a drift, which all brought snow down, and 48 sweeps from right to left at four heights, which all freed their train. Friday's report was left up for ten minutes, and a retry still poured away its 12,150 flakes in time. The clock was set as far as four years on.
- **Not tried:** a real GPU, mouse, phone or Mac, a screen reader, or listening to the sound. Chromium's events were sent through its debugging protocol.

### Bugs

**1. A drag on the blank screen, while the page loads, sends a buried train off "on time", and that goes into Monday's best.** The window for it was about half a second here, and two seconds with the processor slowed four times. Reloading is the way to try Monday again, so a keen player will be starting a sweep just then.

- **Input:** reload, and drag along the second row before the board appears. In Chromium, the button went down at 128 ms and up at 432 ms, and the first frame was drawn at 567 ms. It happened in seven tries of seven. In a page test, it's `tab.add_gpu(); tab.resize(940, 512); tab.visit("/"); sweep(tab, 1); wait(1s)`, with up to 20 ms before the sweep.
- **Right answer:** the drag is ignored, and the header reads "MON: 18 TO GO, 0 MINS LOST". README.md says that what's brushed on the blank screen is ignored, though it says so of a lost GPU. Nor should the train be free: it begins under a drift, and costs 41 minutes if it's swept as soon as it can be seen.
- **What it did:** the header read "MON: 17 TO GO, 0 MINS LOST", and the announcer said "NETHER MITTENS HAS LEFT ON TIME." With all six rows swept that way in a page test, Monday's best was saved as 34, against 266 for the same play begun once the board was up. The first six are posted over 200 minutes late between them as the board appears, so no fair Monday can beat that.

**2. If the button is let go in another tab, the mitten stays pressed until the next click.** Check this one with a real mouse, since the events here were sent by a script.

- **Input:** press the mouse at the left end of the third row. With the button down, change to another tab, let go there, and come back. Move the mouse along the row with no button down.
- **Right answer:** the mitten only hovers, and moves no snow. README.md has sweeping take a drag, and has the porter come out if the board is left alone.
- **What it did:** it swept the row, and FROSTWICK SANDS departed. When the same was done on the header at Tuesday's report, the mitten was still drawn pressed a minute and a half later, and the porter never came for the night train. The next click on the header booked nothing, and it took a second one.

### For the owner to decide

Each of these was seen, and README.md doesn't rule it out.

1. **A booking can go unannounced.** If R is pressed in the tick that the night train departs, "TUESDAY AGAIN, THEN." is never shown. Ten ticks earlier, it's up for a third of a second. Pressing R again says nothing, and nothing else shows that the evening is booked. Should that announcement be safe from a departure?
2. **A resting thumb stops all brushing.** With one finger on the casing, off the tiles, a second finger's sweep did nothing. Should a touch that's off the board hold the only mitten?
3. **The keys go by their characters.** On a Russian layout, the R key books nothing. On a French one, the 1 key needs Shift to send the porter. Should they go by their places too?
4. **Cleared bests come back.** With the page open, clearing its storage and then finishing Tuesday saved Monday's old best again. So a best from bug 1 can't be got rid of that way until the page is closed or reloaded. Should there be a way to forget the bests?
