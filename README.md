# Delayed by Its Own Snow

This is a game for a web browser. A storm has got inside a departure board of 26,352 hinged tiles, and its snow settles on the lettering and makes the trains late. Each change of time makes a row clatter, which shakes its drift onto the trains below. You have a mitten, and your job is to get an evening's 18 trains away with as few minutes lost as you can. An announcer apologises along the bottom, with less and less conviction.

## Running it

You need Stet, and a browser that has WebGPU. The page's tests also need Chromium.

    stet run      # This serves the page at http://127.0.0.1:8080.
    stet test     # This takes about twenty minutes.
    stet prove

## Playing an evening

- **Drag along a row** to sweep it, and its train leaves once it's clear. A slow drag ploughs, a quick one flings, and one from underneath carves an arch or a cornice.
- **Tap a drift** to start a slide, or tap a last flake to knock it off.
- **Press 1 to 6** to send the porter to sweep a row.
- **Press R or tap the header** while the evening's report is up, to try that evening again. For Monday, reload the page.
- **Sweep the night train** under the report to go on. The button in the corner turns on the sound.

For example, open the page and press 2 straight away. The porter sweeps the second row, and about four seconds later NETHER MITTENS leaves 41 minutes late. This plays the same five seconds without a browser, and reads the header:

    stet eval site/src/world.stet <<'END'
    fn example() -> Text {
      var world = World(1)
      world.send_porter(1)  // The code counts rows from 0.
      for _ in 0..5 * ticks_a_second { world.step() }
      world.timetable.evening.header()
    }
    example()
    END

It prints `example() => "MON: 17 TO GO, 41 MINS LOST"`.

## The rules

Each subject gives its proved rules first, and then those that are only tested. The proved ones hold at every tick, whatever the storm and the mittens do, and there are 30 ticks a second. The board is *left alone* when neither you nor the porter is brushing it, or about to.

The proofs are about the board's own record of its snow and trains. That your input reaches that record, and that the tiles and the announcer match it, are only tested, except where a rule says more. So are the mitten's shape and which tiles make up a letter. The proofs also only limit what snow may do, so it takes tests to show that any comes in, settles, slides or goes out.

### Snow

These rules are proved.

- Snow enters only at the top, from the storm, and leaves only over an edge. The flakes on the board always number those that have come in, less those that have gone out.
- The snow is never wiped. Nothing but a tick changes the snow or the trains, and the page never starts a second board.
- A flake can't jump. It moves to a tile that it touches, or sinks straight through a drift, at most 11 times in one go, and a tick has no more goes than there are flakes in the air. A mitten can push it further, but only through itself and the snow that's packed against it.
- Left alone, the board ends a tick with at least as many flakes as it had eight or more tiles in from every edge.
- A waiting train's time, name and delay hold snow, except where they're warm, and so does the report.
- Left alone, snow that's frozen to the top of a letter stays for as long as that letter does.
- A clatter cracks the top flake in each column of its row, unless chance spares that column. At the next tick, a cracked flake that's still lying takes to the air, unless it was already frozen on. Chance spares most columns of a thin drift, and could spare them all.

These are only tested.

- Snow falls, drifts, grows cornices and slides, and what a clatter or a sweep brings down makes the train below later. A flake can be flung out over the top.
- From Tuesday to Friday, about 1.5, 2, 3 and 4 times as much snow comes in as on Monday. A stronger storm falls faster, and more of it passes behind all the rows, so that over 82% of Friday's lettering shows on average.
- A departing train's plume is real snow, taken from the air and from its neighbors' drifts. The gray cloud around it and the stray letters are only flipped tiles, and delay nobody.
- A slide shakes stray letters out of a train's name or the report, and none out of a blank row.

### Trains

A row is its lettering and the eight lines above that, and only the snow that's lying there counts. So the top of a deep drift holds up the row that it reaches, or nobody if that's the header.

These rules are proved.

- At the end of each tick, a waiting train has begun to leave if its row is clear, and is still waiting if it isn't.
- Left alone, a train with a flake right on top of its cold lettering keeps that flake, and waits. Other snow can be shaken off, and so can a flake whose digit changes under it.
- The true delay is a minute for every ten flakes, or part of ten, and it shrinks as the snow goes. A row clatters exactly when its posted delay changes, and the new figure is the true one. The expected time follows the posted delay.
- Between clatters, a train that snow is holding is posted as late, and within 11 minutes of the truth. So the snowier of two rows can show the shorter delay.
- A train pulls in within four seconds and out within five, and keeps its row until it has gone. Snow doesn't delay it until it's in, and if its row is still clear then, it leaves on time.
- A train is charged exactly once, as it departs, with the highest delay that was ever posted for it.

These are only tested.

- The storm keeps Monday's first six trains waiting for over five minutes if nobody sweeps.
- The board usually waits for a change of 12 minutes before it posts one, or it would never stop clattering.
- An arriving name and its engine come out from behind the time, and only show from the fourth column after it. A departing train shows its cost in green, in place of its time.
- A waiting row shows its count of flakes, and blinks them all, exactly when 25 or fewer lie to the left of the board's last 40 columns. The count is of the whole row.

### Presses and taps

These rules are proved.

- No press reaches the board until the world has had a tick and a frame has been sent to the GPU. That holds again on each new GPU.
- A tap is a press that's lifted after moving three tiles at most, and that hasn't been spoiled. A finger's may move ten of the page's pixels, if that's more. This is proved of the record that's kept of a press, and keeping that record is only tested.

These are only tested.

- A press is measured along its path, and is spoiled if the screen is blank for any part of it. A tap pats the snow as it's lifted. A press that the browser cancels is no tap, but it still pats if it's unspoiled and has moved three tiles at most.
- A press also ends when its tab is hidden, when its mouse or pen moves with no button down, or when it's pressed again. It then pats nothing, and that move sweeps nothing.
- Presses and keys are ignored until the board first shows, which is when its delays have been posted and the GPU has drawn them. Whatever is brushed while the GPU is lost is ignored too, and the world carries on once it's back. A press that's still held as the board shows brushes from then on, and from where it then is.
- A press that begins with Ctrl held is ignored, since that opens a menu on a Mac.
- The mitten is under the pointer, and the same drag ploughs or flings at 10 to 120 frames a second.
- A sweep of 18 or 30 seconds can free any of Monday's first six trains. On Friday, one of four seconds frees a train or gets its flakes counted.

### Warmth

Brushed letters are warm, so they gleam and shed snow. Otherwise no row could be cleared in a storm.

These rules are proved.

- Only a mitten warms a letter, and each evening after Monday begins cold.
- A lifted mitten keeps nothing warm, whatever the other mitten is doing, and what it brushed has at most ten seconds of warmth left.

These are only tested.

- A letter stays warm while the press that brushed it lasts, and for ten seconds after, however that press ended. A later press prolongs only those that it brushes, and the briefest tap warms nothing.
- A departure leaves its row cold, even in the middle of a press. The next train's time can be warmed once it shows, and its name once it's in. A figure that changes on a waiting row keeps the warmth of its place.

### The porter

These rules are proved.

- If he's resting, even the briefest press sets his wait to over half a minute.
- He comes out by himself only for a waiting train, and sending him to a row with no train changes nothing.

These are only tested.

- Once his wait is over, he sweeps the latest train's row, and so gets an unattended board through the week. His mitten works just as yours does.
- A key sends him to a train even if it's pulling in or out, unless he's already sweeping. The keys can't pat, fling or carve.

### Evenings and reports

These rules are proved.

- An evening takes 18 trains in turn from an endless list, with none skipped or repeated, and the evening after takes the next 18. No row is left blank until all 18 have come, and the board always has a train.
- The header's total is the sum of the evening's charges, and it counts the trains that have yet to depart.
- The report never comes before all 18 have gone, and is up exactly while the night train is on the board. That train costs nothing.
- The charges are cleared exactly when the night train has gone. Six trains then start pulling in, and unless a second try was booked, they're the next day's. After Friday, it's Friday again.

These are only tested.

- Every visit opens on Monday. The destinations come round in turn, and an evening's trains are due from 17:02. Once all 18 have come, a row whose train has gone stays blank.
- The report goes up about four seconds after the last departure, and that finishes the evening. Its five rows give the day, the total, the worst train, how many cost nothing, and the best. It says "MINS LOST" even for one minute. Of equally bad trains it names the first to depart, and then the higher row. The ways of working out these figures are proved, but not that the report is given the right ones.
- The report never clatters, so its drifts keep growing, and its words glow through them. The next day's trains pull in under that snow.
- The night train is the 23:59 to the next day, or on Friday to THE WEEKEND. It has the sixth row, and pulls out with its time in green.

### Bests

This rule is proved.

- As a report goes up, that day's best becomes the lower of the old best and the total, whichever try or Friday it is. Otherwise a best only changes to a lower one that was saved, so nothing loses or raises one during a visit.

These are only tested.

- Only a day's first total, or a strictly lower one, is called the best yet.
- The browser keeps the bests between visits, and no tab replaces a better one. If two tabs save within a few milliseconds, the one with the better total puts it back.
- If the bests can't be read or saved, they're kept for the visit.

### Trying an evening again

These rules are proved.

- Asking books a second try exactly when a report other than Monday's is up, and asking twice changes nothing more. The mitten only asks by a tap on the header, which is the board's top nine lines.
- A booking never makes itself. It lasts until the night train has gone, and is good for one try, which has the same day, the same 18 trains and a total of 0.
- From Tuesday on, the announcer offers another try for all of the 3.7 seconds in which the night train pulls in, unless the evening has been booked.
- At a second try's first tick, and at no other, all the snow but the storm's fresh flakes is sent off past every row.

These are only tested.

- A tap anywhere along the header asks, and so does R, even with Shift or Caps Lock. Ctrl+R and Command+R are the browser's. A booking can't be taken back.
- Only a booking or the night train's departure cuts the offer short. A porter who's sent meanwhile, or comes out by himself, goes unannounced. The request to sweep the night train follows only if none of those has happened.
- A booking is announced once, and the night train keeps its name. In place of a greeting, the second try opens with the news that its destination has left without us.
- The report's snow, and any that had been knocked into the air, pours off the board within three seconds, which is before the trains are in. It overtakes other flakes, none of it lands, and no mitten can catch it.
- The storm keeps that day's strength and carries on from where it was, so a second try gets other squalls and lulls, and their snow can settle on the new trains.

### The screen, the announcer and the sound

This rule is proved.

- Everything on the canvas is drawn from the flaps, which are given only the world's own picture, with one face to a tile. The proof stops at the shaders, and doesn't cover the page's markup or styles.

One more is proved of the source, but isn't promised on a browser's GPU, which may round differently. A flap gets a new face only by turning from its last one, and at 60 frames a second no turn is over within its first frame.

These are only tested.

- The flaps get each new picture and turn to it, and it spells out the right words and shows each flake where it is. Falling snow passes behind the letters, and the mittens, stray letters and announcements are in front of it all.
- The flaps of a moving name or a mitten turn quickly, or they'd leave it striped. At 30 frames a second, they finish between two frames.
- The welcome has two pages of eight seconds each, and the second mentions the keys. A departure or the porter cuts it short. No announcement is started about a row with no train.
- A screen reader gets the header, the trains, the report and the announcements, and nothing for a blank row. The header and the report are in the board's own words.
- Only the sound button is laid over the canvas, and it covers no tile in a window of at least 320 by 320. The board leaves it room on the right of a wide window, and at the bottom of a tall one.

## Known limits

- Leaving the page between the last departure and the report loses that evening's total.
- A tap may last any time, so resting the mitten on the header and then lifting it books the evening.
- One damaged best loses them all. Bests that are cleared from the browser come back while the page is open.
- A booking that's made in the tick of the night train's departure goes unannounced, though it still holds.
- A finger that's resting off the board stops another from brushing.
- Keys go by their characters, and not by their places on the keyboard. One that's pressed during a lost GPU waits for the board to come back.

## What the checks leave out

That nothing panics or loops for ever is only tested. About 75 sums, indexes and ranges keep Stet's guards, which `stet check -v` lists, but none of the rules above is left to a check at run time.

The sounds are tested for their levels, but nobody has listened to them, and no test checks that a blank row is silent. Nothing has been tried on a Mac, and the shaders have only run on a software GPU. A test's GPU answers at once, so the wait for a slow one, and its loss during that wait, were only tried by hand in Chromium.

## The code

It's all in site/src. Start with `World.step` in world.stet, whose claims are most of the proved rules. It steps everything on the CPU, and its jobs are in world/. The GPU is only given a picture, with one face to a tile.

| Subject | Modules |
|-|-|
| The rules | board, snow, inland, train, timetable, evening, week, bests |
| How snow moves | weather, falling, ledges, drifts, slides, slipstream |
| Who's there | mitten, wool, porter, announcer, script, services |
| What each tile should show | picture, face, palette, font, lettering, paint_rows, paint_snow, powder, strays, stragglers |
| The GPU's flaps and glow | flap, display, framing |
| The page | app, frame_clock, pointer, press, scorebook, speaker, noises |

Each file's tests are beside it, and the page's are in page/, by subject. The spec functions, the figures that claims spell out and the tests' models are kept apart from the code that they check, even where they look like copies.

The page uses Stet's look, icons and widgets/shortcuts. It has no table in its markup, only a hidden header and list of the rows for a screen reader. The bests go straight to `Storage` and not in a `storage.slot`, whose handlers would keep the claims in app.stet from being proved.
