# Reviews

## 2027-01-08, at e3603a4

One small bug was found. Nothing that was tried broke a proved rule, panicked, or gave a wrong total.

### What was tried

- **In the page:** eight evenings from Monday to a third Friday, with Wednesday and Friday booked again by tap and by R, checking each one's trains, total and saved best. Also a phone's window, a lost GPU in the middle of a drag, an early reload, and saved bests that were 0, negative or cut short. Pictures of Friday's report and of its snow pouring away looked right.
- **In Chromium, with its own mouse and key events:** letting go over the sound button or outside the window, two buttons at once, the number pad, a digit with Shift, and a key after turning on the sound.
- **In the world alone:** 41 evenings with 36 bookings, where the report's snow was always gone within 55 of the 111 ticks. 40,000 ticks of wild brushing, keys and bookings. 360 new trains across the week, of which none left unbrushed in its first four seconds of waiting. 90 of the porter's sweeps on Friday, which all freed their train.
- **Not tried:** a real GPU, phone or Mac, or listening to the sound.

### Bugs

**1. A drag along the header books the evening again, if the GPU is lost partway through it.** It's rare, since the press has to outlast the blank screen, but a booking can't be taken back.

- **Input:** at Tuesday's report, press the mouse on the header at column 58, line 4, and drag to column 80. Lose the GPU, by `tab.lose_gpu(missing_for: 0s)`, and drag on to column 107. Three seconds later, with the board back and the button still down, move to column 108. Let go 200 ms after that.
- **Right answer:** nothing is booked, and Wednesday follows. The ticket's case 5 says that a drag of 50 tiles along the header books nothing. README.md says that a press that a lost GPU cuts off books nothing.
- **What it did:** the announcer said "TUESDAY AGAIN, THEN.", and once the night train had gone, the header read "TUE: 18 TO GO, 0 MINS LOST".

### For the owner to decide

Each of these was seen, and README.md allows it.

1. **A prompt player is never told about trying again.** The offer only comes up 4.5 seconds into the report, and nothing else on the page mentions it. Pressing 6 at two or at four seconds skipped it, and so did a one-second sweep of the night train begun at three. Both are just what "PLEASE SWEEP THE NIGHT TRAIN" asks for. Should the offer always be shown?
2. **A total is lost if the page is left just after the last departure.** With the header at "MON: 0 TO GO, 254 MINS LOST" for two seconds, a reload saved no best, since the report wasn't up yet. Reloading is the way to try Monday again, so a keen player may do this. Should the total be saved as the 18th train departs?
3. **On a phone, a tap on the header has to be very still.** In a window of 390 by 800, three tiles are just over five pixels. A finger that slid 6, 8 or 10 pixels booked nothing, and one that slid 5 did book. A phone has no R to fall back on. Should a finger get more room?
4. **A long press counts as a tap.** Resting the pressed mitten on the header for nearly seven seconds, and then lifting it, booked the evening. Holding it there is also a way to keep brushed letters warm. Should a tap have to be brief?
5. **One damaged best loses them all.** With Friday saved as 900 and Monday as -1, or with the text cut short, finishing Monday replaced it all with Monday's new total. The page itself was never seen to write such text. Should the days that can still be read be kept?
