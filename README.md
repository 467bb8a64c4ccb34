# Delayed by Its Own Snow

A storm has got inside a departure board of 26,352 hinged tiles. Snow settles on the lettering, and makes the trains late. Each change of time makes a row clatter, which shakes its drift onto the trains below. An announcer apologises along the bottom, with less and less conviction.

Each evening from Monday to Friday has 18 trains, and more snow than the last. A train costs the highest delay that was posted for it, so it matters whom you bury. Your browser keeps each day's lowest total for you to beat.

- **Drag along a row** to sweep it. Once it's clear from the time to the delay, its train leaves. The last few flakes blink.
- **Drag slowly** to plough, **quickly** to fling, or **up from underneath** to carve an arch or a cornice.
- **Tap a drift** to start a slide, or a last flake to knock it off.
- **Press 1 to 6** to send the porter to a row's train, unless he's already sweeping. If you leave the board alone, he comes out by himself.
- **Press R or tap the header** while a report is up, to try that evening again. For Monday, reload.
- The button in the corner turns on the sound.

It needs a browser that has WebGPU.

    stet run      # serves it at http://127.0.0.1:8080
    stet test     # the page's tests need Chromium
    stet prove

## Its rules

### The week

- Every visit opens on Monday. An evening has 18 trains, due from 17:02, and the destinations carry on in turn from one evening to the next. Once all 18 have come, a row whose train has gone stays blank.
- A train is charged once, as it departs, with the highest delay that was ever posted for it. That shows in green in place of its time while it pulls out. The header has the evening's total, and counts its trains that haven't departed.
- When all 18 are off the board, the first five rows give the report. Of equally bad trains it names the first to depart, and then the higher row. On time means a cost of 0. Its letters hold snow and can be warmed, but never clatter or leave.
- With the report, the 23:59 to the next day pulls in on the sixth row. It isn't one of the 18, and costs nothing. Once it's off the board, the next evening's first six pull in together, cold, under the same snow. Friday's goes to THE WEEKEND, and then it's Friday again. A booking changes what follows, as below.
- From Tuesday to Friday, about 1.5, 2, 3 and 4 times as much snow comes in as on Monday.
- The browser keeps each day's lowest finished total, and no tab replaces a better one. Only a day's first total or a strictly lower one is the best yet. If the bests can't be read or saved, they're kept for the visit.
- The porter comes out by himself only for a waiting train. A key for a row with no train does nothing, and no announcement is started about it. A screen reader gets the header and the report, and nothing for a blank row.

### Presses

- Whatever a mouse or a finger does before the board first shows is ignored. So are the keys, or the porter would get a head start. The board counts as showing once its delays have been posted, and the GPU has drawn them.
- A press that's still held as the board shows, or as it comes back after a lost GPU, brushes only from that moment and from where it then is.
- A press ends when its tab is hidden, or when its mouse or pen moves with no button down, and that move sweeps nothing. Pressing again ends it too. The porter's wait and the letters' cooling then run as after any press.
- A tap, on the header or a drift, is a press that moves three tiles at most. A finger's may move ten of the page's pixels, if that's more. Both are measured along its path.
- A press is no tap if it ends in one of those ways, or if the screen was blank for any part of it. It books nothing and pats nothing, but one that outlasts a blank screen still sweeps.

### Trying an evening again

- While a report other than Monday's is up, R or a tap on the header books that evening again, and the announcer says so once. A drag books nothing, and Ctrl+R and Command+R are the browser's.
- From Tuesday on, each report opens with a page that says how to book. Only a booking or the night train's departure cuts that short. If the porter is sent meanwhile, or comes out by himself, he goes unannounced. The page that asks for a sweep follows only if none of those has happened.
- The night train keeps its name. Once it's off the board, the booked evening begins again, with the same 18 trains, that day's storm and a total of 0. In place of the greeting, the announcer says that the night train's destination has left without us.
- The report's snow is gone by the time that a second try's first six trains are in, and none of it lands on them.
- Only a finished evening can be tried again, and a booking is good for one try. Each try charges each of its trains exactly once, and competes for that day's best, which it never loses or raises.

### What the ticket for trying again left open

- Snow still leaves only over the edges, so the report's isn't wiped away. It pours down past every row and off the board, overtaking other flakes, and no mitten can catch it. So does any that had been knocked off and was still in the air. Fresh snow from the storm falls as ever, and can settle on the new trains.
- The header is the board's top nine lines, from edge to edge. A tap there counts as it's lifted, and still pats the snow. A press that the browser cancels books nothing, though it pats if it has moved three tiles at most.
- R works with Shift or Caps Lock too. A booking can't be taken back.
- The storm carries on from where it was, so a second try gets other squalls and lulls.

### What the week's ticket left open

- The night train has no cost to show, so it pulls out with its time in green. Like any train, it leaves unswept if nothing has settled by the time it's in.
- An evening is finished when its report goes up, which is about four seconds after its last departure. Every Friday competes for the same best.
- A stronger storm falls faster, and more of it passes behind all the rows, which keeps the lettering readable. So Friday's rows catch about 2.3 times Monday's snow.
- The report never clatters, so its drifts keep growing, and its words glow through them. A slide there shakes stray letters out of it, and one on a blank row shakes out none.
- A key still sends the porter to a train that's pulling in or out.
- It's always "MINS LOST", even for one. A screen reader gets the header and the report in the board's own words.

### What the brief left open

- A row is its lettering and the eight lines above that. Snow that's flying through it doesn't count. The top of a deeper drift counts against the row that it reaches, or against nobody in the header.
- The top is an edge too, so a flake can be flung out over it.
- A new train has to finish pulling in before it can leave, which takes up to four seconds, and snow doesn't delay it until it's in. If nothing has settled by then, it leaves on time.
- An arriving name and its engine come out from behind the time, as from a tunnel. They only show from the fourth column after it.
- Ten flakes are a minute, and a time gets earlier again as its snow goes. The board usually waits for a change of 12 minutes, or it would never stop clattering. So the snowier of two rows can show the shorter delay.
- A clatter can't shift the layer that's frozen to the tops of the letters. That takes a mitten. On a row that's nearly bare, a rare clatter drops nothing.
- Brushed letters are warm, so they gleam and shed snow, or no row could be cleared in a storm. They stay warm while the press that brushed them lasts, and for ten seconds after. A later press prolongs only those that it brushes. The porter's mitten has the same rule, and neither keeps the other's letters warm. The briefest tap only knocks snow off, and warms nothing.
- A departure leaves its row cold for the next train, even in the middle of a press. That train's time can be warmed once it shows, and its name once it's in. A figure that changes on a waiting row keeps the warmth of its place.
- A waiting row shows its count of flakes, and blinks them all, exactly when 25 or fewer lie to the left of the board's last 40 columns. The count is of the whole row, and every flake holds the train.
- A plume is real snow, which the train takes from the air and from its neighbors' drifts. The gray cloud around it and the stray letters are only flipped tiles, and delay nobody.
- The welcome has two pages of eight seconds each, and the second mentions the keys. A departure or the porter cuts it short. The keyboard can't pat, fling or carve.
- A press that begins with Ctrl held is ignored, since that opens a menu on a Mac.
- The sound button covers no tile in any window of at least 320 by 320. The board leaves it room on the right of a wide window, and at the bottom of a tall one.
- The flaps of a moving name or a mitten turn quickly, or they'd leave it striped. At 30 frames a second, they finish between two frames.

### Known limits

- Leaving the page between the last departure and the report loses that evening's total.
- A tap may last any time, so resting the mitten on the header and then lifting it books the evening.
- One damaged best loses them all. Bests that are cleared from the browser come back while the page is open.
- A booking that's made in the tick of the night train's departure goes unannounced, though it still holds.
- A finger that's resting off the board stops another from brushing.
- Keys go by their characters, and not by their places on the keyboard. One that's pressed during a lost GPU waits for the board to come back.

### Proved, and where each proof stops

The claims on `World.step` in world.stet are the place to start. They hold at every tick, whatever the storm and the mittens do. There are 30 ticks a second. Below, the board is *left alone* when neither the viewer nor the porter is brushing it, or about to.

The rules share three gaps, which are only tested:

- **Input:** that the mouse, a finger and the keys reach the board as they should. That includes where the mitten is, its shape, when a press ends, and what counts as a tap.
- **What's shown and said:** that the tiles, the announcer and the words for a screen reader match the board's own record of its snow and trains. That includes which tiles make up a letter.
- **That the snow does anything:** the proofs limit what it may do, but don't say that any comes in, settles on a letter, lands on the row below or goes out.

#### Snow

- **Snow enters only at the top, and leaves only over an edge.** The flakes on the board always number those that have come in, less those that have gone out. Only the storm lets one in. (snow.stet)
- **The snow is never wiped.** Each tick carries on with the last one's snow. Nothing but a tick changes the snow or the trains, and the page never starts a second board. (world.stet, app.stet)
- **A flake can't jump.** It moves to a tile that it touches, or sinks straight through a drift, at most 11 times in one go. A tick has no more goes than there are flakes in the air. A mitten can push a flake further, but only through itself and the snow that's packed against it. (snow.stet, falling.stet)
- **Snow doesn't vanish from the middle.** Left alone, the board ends a tick with at least as many flakes as it had eight or more tiles in from every edge. (world.stet, inland.stet)
- **Lettering holds snow, except where it's warm.** That goes for a waiting train's time, name and delay, and for the report. (world.stet, ledges.stet)
- **Only a mitten shifts the frozen layer.** Left alone, snow that's frozen to the top of a letter stays for as long as that letter does. (world.stet, drifts.stet, falling.stet)
- **Only a mitten warms a letter.** A lifted mitten keeps nothing warm, whatever the other is doing, and what it brushed has at most ten seconds of warmth left. Each evening after Monday begins cold. Which tiles a press warms, that they stay warm and then cool on time, and that a train comes in cold during an evening are only tested. (world.stet, mitten.stet, ledges.stet)
- **A clatter shakes snow loose.** It cracks the top flake in each column of its row, unless chance spares that column. At the next tick, a cracked flake that's still lying takes to the air, unless it's frozen to a letter. That holds as the report goes cold too, when only a flake that was already frozen on can stay. Chance spares most columns of a thin drift, and could spare them all, so how much falls is only tested. (world.stet, slides.stet)

#### Trains

- **A train departs exactly when its row is clear.** At the end of each tick, a waiting train has begun to leave if no flake lies on its row, and is still waiting if any does. (timetable.stet)
- **No buried train gets away unbrushed.** This is proved for a train that has a flake lying right on top of its cold lettering: left alone, the flake stays and the train waits. Other snow can be shaken off, and so can a flake whose digit changes under it. That the storm keeps a train held is only tested, on Monday's first six for five minutes. (world.stet)
- **More snow means later.** The true delay is a minute for every ten flakes on the row, or part of ten. A row clatters exactly when its posted delay changes, and the new figure is the true one. Between clatters, a train that snow is holding is posted as late, and within 11 minutes of the truth. Its expected time follows its posted delay. (train.stet, timetable.stet, lettering.stet)
- **No train stalls.** One pulls in within four seconds and out within five, and keeps its row until it has gone. If its row stays clear, it departs as soon as it's in. No row is left blank until all 18 have come, and the board always has a train. (train.stet, timetable.stet)
- **A press keeps the porter away.** If he's resting, even the briefest press sets his wait to over half a minute. He comes out by himself only for a waiting train, and sending him to a row with no train changes nothing. That he sits out the wait, and then does come, is only tested. (world.stet)

#### Evenings and bests

- **Each of an evening's 18 trains is charged exactly once, as it departs.** It costs the highest delay that was ever posted for it, and the night train costs nothing. The header's total is the sum of those charges. They're cleared exactly when the night train has gone. Six trains then start pulling in, and the day moves on, as far as Friday, unless it was booked again. (train.stet, timetable.stet, evening.stet)
- **The report never comes before all 18 have gone.** It's up exactly while the night train is on the board. What its five lines say is only tested. The ways of working out the total, the worst train and the line about the best are proved, but not that the report uses them on the right figures. (world.stet, evening.stet)
- **A best only gets better.** As a report goes up, that day's best becomes the lower of the old best and the total. Otherwise a best only changes to a lower one that was saved. So no try loses or raises a best during a visit. Keeping the bests between visits and tabs is only tested. (world.stet, bests.stet)
- **Only a finished evening can be tried again.** Asking books it exactly when a report other than Monday's is up, and asking twice changes nothing more. A booking never makes itself, and lasts until that night train has gone. The mitten only books by a tap on the header. (world.stet)
- **Every report from Tuesday on offers another try.** The offer is the announcer's page for all of the 3.7 seconds in which the night train pulls in, unless the evening has been booked. That it then runs its full time, and which page follows, are only tested. (world.stet)
- **Each try has the same 18 trains.** An evening takes 18 trains in turn from an endless list, with none skipped or repeated. The evening after takes the next 18, or the same 18 if it was booked. The names and times on that list are only tested. (timetable.stet)
- **A second try starts with no snow lying.** At its first tick, and at no other, all the snow but the storm's fresh flakes is sent off past every row. That none of the report's counts as fresh, that none lands on the way, and that it's gone before the trains are in are only tested. (world.stet, slides.stet)

#### The screen

- **No press reaches the board before it has been timed and drawn.** The loop that runs the board passes on no move of the mouse or a finger until the world has had a tick and a frame has been sent to the GPU. That holds again on each new GPU. That earlier moves are thrown away, and not just put off, is only tested. (app.stet)
- **Everything on the canvas is drawn from the flaps.** The drawing is given nothing else, and the flaps are given only the world's own picture, with one face to a tile. That they get each new picture is only tested. The proof stops at the shaders, and doesn't cover the page's markup or styles. (app.stet, display.stet)

One more rule is proved of the source, but isn't promised on a browser's GPU, which may round differently. **A flap gets a new face only by turning from its last one,** and at 60 frames a second no turn is over within its first frame. On a slower screen one can be. (flap.stet)

### Only tested

- How snow moves within those limits: its fall, drifts, cornices, slides and plumes, that a clatter or a sweep makes the train below later, and how the mittens plough, fling, carve and pat.
- That the picture spells out the right times and delays, and shows each flake where it is. Falling snow passes behind the letters, and the mittens, stray letters and announcements are in front of it all.
- That every flap turns to the picture's face, and that the screen shows it. The page's tests catch a tile halfway over, and compare tiles all over the rows with the picture. They look for lettering, flakes, drifts, clouds, stray letters, both mittens, the engine, the plume and the announcements, and see that the markup puts only the sound button over the canvas.
- That a sweep of 18 or 30 seconds frees each row's train, that an arrival keeps off its time, and which rows count and blink their flakes.
- That the porter gets an unattended board through the week, with every report adding up, and that the header, the costs and the report are spelled out in tiles.
- That the report's snow is off the board within three seconds of a second try, even in Friday's squall, with every tile buried or under a wild mitten. That Ctrl+R, Command+R, a drag and a cancelled touch book nothing.
- How much snow comes in on each day, that over 82% of Friday's lettering shows on average, and that a four-second sweep on Friday frees a train or gets its flakes counted.
- That the bests outlast a visit and a second tab, and that the board plays on if they're nonsense or can't be saved. A browser has no lock on its storage, so if two tabs save within a few milliseconds, the one with the better total puts it back.
- What the announcer says at night, in greeting and about a blank row, and what a screen reader gets.
- That the sound button is clear of the tiles, in 64 sizes of window, and that the mitten is under the pointer. Ctrl and the welcome are tested too, though not on a Mac.
- That the same drag ploughs or flings at 10 to 120 frames a second.
- That the world outlives a lost GPU, even in a hidden tab, and that what's brushed on the blank screen is ignored.
- That a board plays just the same whatever was done before it showed. That the mitten presses just while the viewer does and the board shows, and that only a whole tap pats, over drawn runs of presses, lost releases, hidden tabs and blank screens, on a phone and a laptop.
- That nothing panics or loops for ever.

The sounds are tested for their levels, but nobody has listened to them, no test checks that a blank row is silent, and the shaders have only run on a software GPU. A test's GPU answers at once, so the wait for a slow one, and its loss during that wait, were only tried by hand in Chromium.

### Checked as it runs

None of the rules above is left to a check at run time. About 75 sums, indexes and ranges keep Stet's guards, which `stet check -v` lists.

## The code

It's all in site/src. Start with world.stet, which steps everything 30 times a second on the CPU, and paints a picture of one face to a tile.

| | |
|-|-|
| The rules | board, snow, inland, train, timetable, evening, week, bests |
| How snow moves | weather, falling, ledges, drifts, slides, slipstream |
| Who's there | mitten, wool, porter, announcer, script, services |
| What each tile should show | picture, face, palette, font, lettering, paint_rows, paint_snow, powder, strays, stragglers |
| The GPU's flaps and glow | flap, display, framing |
| The page | app, pointer, scorebook, speaker, noises |

The page uses Stet's look, icons and widgets/shortcuts. It has no table in its markup, only a hidden header and list of the rows for a screen reader. The bests go straight to `Storage` and not in a `storage.slot`, whose handlers would keep the claims in app.stet from being proved.
