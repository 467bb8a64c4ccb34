# Delayed by Its Own Snow

A storm has got inside a departure board of 26,352 hinged tiles. Snow settles on the lettering, and makes the trains late. Each change of time makes a row clatter, which shakes its drift onto the trains below. An announcer apologises along the bottom, with less and less conviction.

Each evening from Monday to Friday has 18 trains, and more snow than the last. A train costs the highest delay that was posted for it, so it matters whom you bury. Your browser keeps each day's lowest total for you to beat.

- **Drag along a row** to sweep it. Once it's clear from the time to the delay, its train leaves. The last few flakes blink.
- **Drag slowly** to plough, **quickly** to fling, or **up from underneath** to carve an arch or a cornice.
- **Tap a drift** to start a slide, or a last flake to knock it off.
- **Press 1 to 6** to send the porter to a row's train, unless he's already sweeping. If you leave the board alone, he comes out by himself.
- **Press R or tap the header** while a report is up, to try that evening again. For Monday, reload.
- The button in the corner turns on the sound.

It needs a browser that has WebGPU.

    stet run      # serves it at http://127.0.0.1:8080
    stet test     # the page's tests need Chromium
    stet prove

## Its rules

### The week

- Every visit opens on Monday. An evening has 18 trains, due from 17:02, and the destinations carry on in turn from one evening to the next. Once all 18 have come, a row whose train has gone stays blank.
- A train is charged once, as it departs, with the highest delay that was ever posted for it. That shows in green in place of its time while it pulls out. The header has the evening's total, and counts its trains that haven't departed.
- When all 18 are off the board, the first five rows give the report. Of equally bad trains it names the first to depart, and then the higher row. On time means a cost of 0. Its letters hold snow and can be warmed, but never clatter or leave.
- With the report, the 23:59 to the next day pulls in on the sixth row. It isn't one of the 18, and costs nothing. Once it's off the board, the next evening's first six pull in together, cold, under the same snow. Friday's goes to THE WEEKEND, and then it's Friday again. A booking changes what follows, as below.
- From Tuesday to Friday, about 1.5, 2, 3 and 4 times as much snow comes in as on Monday.
- The browser keeps each day's lowest finished total, and no tab replaces a better one. Only a day's first total or a strictly lower one is the best yet. If the bests can't be read or saved, they're kept for the visit.
- The porter comes out by himself only for a waiting train. A key for a row with no train does nothing, and no announcement is started about it. A screen reader gets the header and the report, and nothing for a blank row.

### Trying an evening again

- While a report other than Monday's is up, R or a tap on the header books that evening again, and the announcer says so once. A drag books nothing, and Ctrl+R and Command+R are the browser's. From Tuesday on, the night train's announcement has a second page that says how to book.
- The night train keeps its name. Once it's off the board, the booked evening begins again, with the same 18 trains, that day's storm and a total of 0. In place of the greeting, the announcer says that the night train's destination has left without us.
- The report's snow is gone by the time that a second try's first six trains are in, and none of it lands on them.
- Only a finished evening can be tried again, and a booking is good for one try. Each try charges each of its trains exactly once, and competes for that day's best, which it never loses or raises.

### What the ticket for trying again left open

- Snow still leaves only over the edges, so the report's isn't wiped away. It pours down past every row and off the board, overtaking other flakes, and no mitten can catch it. So does any that had been knocked off and was still in the air. Fresh snow from the storm falls as ever, and can settle on the new trains.
- The header is the board's top nine lines, from edge to edge. A tap is a press that moves three tiles at most, and it counts as it's lifted. It still pats the snow there. A press that the browser cancels, or that a lost GPU cuts off, books nothing.
- R works with Shift or Caps Lock too. A booking can't be taken back.
- As with any announcement, a departure or the porter cuts the night train's short, so its second page is skipped if the train leaves as soon as it's in.
- The storm carries on from where it was, so a second try gets other squalls and lulls.

### What the week's ticket left open

- The night train has no cost to show, so it pulls out with its time in green. Like any train, it leaves unswept if nothing has settled by the time it's in.
- An evening is finished when its report goes up, which is about four seconds after its last departure. Every Friday competes for the same best.
- A stronger storm falls faster, and more of it passes behind all the rows, which keeps the lettering readable. So Friday's rows catch about 2.3 times Monday's snow.
- The report never clatters, so its drifts keep growing, and its words glow through them. A slide there shakes stray letters out of it, and one on a blank row shakes out none.
- A key still sends the porter to a train that's pulling in or out.
- It's always "MINS LOST", even for one. A screen reader gets the header and the report in the board's own words.

### What the brief left open

- A row is its lettering and the eight lines above that. Snow that's flying through it doesn't count. The top of a deeper drift counts against the row that it reaches, or against nobody in the header.
- The top is an edge too, so a flake can be flung out over it.
- A new train has to finish pulling in before it can leave, which takes up to four seconds, and snow doesn't delay it until it's in. If nothing has settled by then, it leaves on time.
- An arriving name and its engine come out from behind the time, as from a tunnel. They only show from the fourth column after it.
- Ten flakes are a minute, and a time gets earlier again as its snow goes. The board usually waits for a change of 12 minutes, or it would never stop clattering. So the snowier of two rows can show the shorter delay.
- A clatter can't shift the layer that's frozen to the tops of the letters. That takes a mitten. On a row that's nearly bare, a rare clatter drops nothing.
- Brushed letters are warm, so they gleam and shed snow, or no row could be cleared in a storm. They stay warm while the press that brushed them lasts, and for ten seconds after. A later press prolongs only those that it brushes. The porter's mitten has the same rule, and neither keeps the other's letters warm. The briefest tap only knocks snow off, and warms nothing.
- A departure leaves its row cold for the next train, even in the middle of a press. That train's time can be warmed once it shows, and its name once it's in. A figure that changes on a waiting row keeps the warmth of its place.
- A waiting row shows its count of flakes, and blinks them all, exactly when 25 or fewer lie to the left of the board's last 40 columns. The count is of the whole row, and every flake holds the train.
- A plume is real snow, which the train takes from the air and from its neighbors' drifts. The gray cloud around it and the stray letters are only flipped tiles, and delay nobody.
- The welcome has two pages of eight seconds each, and the second mentions the keys. A departure or the porter cuts it short. The keyboard can't pat, fling or carve.
- A press that begins with Ctrl held is ignored, since that opens a menu on a Mac.
- The sound button covers no tile in any window of at least 320 by 320. The board leaves it room on the right of a wide window, and at the bottom of a tall one.
- The flaps of a moving name or a mitten turn quickly, or they'd leave it striped. At 30 frames a second, they finish between two frames.

### Proved, and where each proof stops

The claims on `World.step` in world.stet are the place to start. They hold for every tick, whatever the storm and the mittens do.

- **Snow enters only at the top, and leaves only over an edge.** The flakes on the board always number those that have come in, less those that have spilled. Only the storm lets one in, on the top line, and one only spills by flying off a tile on an edge. That any snow does come in or go out is only tested. (snow.stet)
- **It's the same snow from one tick to the next.** No tick lowers either of those counts, or makes a fresh board. Nothing but a tick changes a world's snow or trains, and the task that plays the page makes just one world. (world.stet, app.stet)
- **A flake can't jump.** It moves to a tile that it touches, or straight down through a drift to an empty one, and makes at most 11 such moves in a flight. A tick has no more flights than there are flakes in the air. The report's snow, as it pours away, also changes places with a flake that it touches. The only other way to move is to be pushed from under a mitten, along an unbroken way through that mitten and the snow against it. That a mitten is where the hand is, and has the shape that's drawn, is only tested. (snow.stet, falling.stet)
- **Snow doesn't vanish from the middle.** If neither mitten is at work, a tick ends with at least as many flakes as it had eight or more tiles in from every edge. A fast stroke really can carry a flake to an edge within a tick. (world.stet, inland.stet)
- **A train departs exactly when its row is clear.** At the end of each tick, a train that was waiting has begun to leave if no flake lies on its row, and is still waiting if any does. (timetable.stet)
- **Each of an evening's 18 trains is charged exactly once, as it departs.** A train's cost starts at 0, and is always the highest delay posted for it so far. A tick adds just the trains that depart in it to the evening's account, from the top row down, and never the night train. Every train that has come is either on that account or has yet to depart. The account is wiped exactly when the night train has gone. Six trains then start pulling in, and the day moves on unless it was booked again. (train.stet, timetable.stet)
- **Each try has the same 18 trains.** An evening takes 18 trains from the endless list in turn, with none skipped or repeated. The evening after takes the next 18, or the same 18 if it was booked. The names and times on that list are only tested. (timetable.stet)
- **Only a finished evening can be tried again.** Asking books it exactly when a report other than Monday's is up, and asking twice changes nothing more. A booking lasts exactly until that night train has gone, and no tick makes one. A hand only books by lifting from a pat on the header. That a pat is a press which has barely moved, that a tap or R does ask, and what the announcer says are only tested. (world.stet)
- **A second try starts with no snow lying.** After its first tick, every flake is in the air, and all but the storm's fresh ones are marked to pass every row. No other tick does that, and a flight with that mark never lands. Which flakes count as fresh, that the others keep their mark under a mitten, and that they're gone before the trains are in are only tested. (world.stet, slides.stet, falling.stet)
- **The report never comes before all 18 have gone.** It has five lines exactly while the night train is on the board, and then all 18 have been charged and none is left. The total in its text and in the header's is the sum of the account. The worst train is the first on the account with the highest cost, and the fifth line gives the best unless the total is lower or there's none. The other wording, the number on time, and setting it all in tiles are only tested. (world.stet, evening.stet)
- **A best only gets better.** A tick changes one only as that day's report goes up, to the lower of the best and the total, and the report goes by the best from before that. Merging in saved bests keeps the lower for each day. So nothing loses or raises one, however often an evening is tried. Reading and saving them is only tested. (world.stet, bests.stet)
- **Only a mitten shifts the frozen layer.** If neither mitten is at work, snow that's frozen to the top of a letter is still there after a tick, as long as that letter is. (world.stet, drifts.stet, falling.stet)
- **A waiting train's lettering holds snow, except where it's warm.** That goes for every tile of its time, name and delay, as they stand when a tick begins, and for the report. Which tiles make up a letter is only tested. (world.stet, ledges.stet)
- **No buried train gets away unbrushed.** If neither mitten is at work, a flake that lies directly on the top line of a waiting train's cold lettering is still there after a tick, and the train is still waiting. Snow that lies anywhere else can be shaken off, and so can a flake whose figure changes under it. That the storm keeps each train held in that way is only tested, for five minutes. (world.stet)
- **Only a mitten warms a letter.** If neither is at work, no cold tile turns warm. A lifted mitten keeps nothing warm, whatever the other is doing, and a press that's over never has more than 300 ticks of warmth left. Every row is cold as an evening after Monday begins. Which tiles a press warms, that they stay warm while it lasts and go cold just ten seconds later, and that a train comes in cold during an evening are only tested. (world.stet, mitten.stet, ledges.stet)
- **No train stalls.** One pulls in within 111 ticks and out within 131, and keeps its row until then. A row is only left blank once all 18 have come, and the board always has a train. So if its row stays clear, an arriving train departs within 112 ticks, which is under four seconds. That its name moves across the board is only tested. (train.stet, timetable.stet)
- **More snow means later.** The true delay is a minute for every ten flakes that lie on the row, or part of ten, however many there are. When a train has waited through a tick and its row is quiet, its posted delay is above 0, and within 11 minutes of the true one. A clatter starts exactly when a train's posted delay changes, and the new delay is the true one. It can be further out during that clatter, which lasts 24 ticks. The text of the time and of the delay both follow the posted delay. Setting that text in tiles is only tested. (train.stet, timetable.stet, lettering.stet)
- **A clatter shakes snow loose.** It passes every column of its row, and cracks the top flake of each unless the dice spare that column. In the next tick, a cracked flake that's still lying takes to the air, marked to land no higher than the next row, unless it's frozen to a letter. That goes for the tick when the report goes cold too, where one that stays was frozen on before the chill. Neither a crack nor a plume shifts a frozen flake. The dice may spare all of a small drift, so no claim says how much falls. Their odds, which flakes are frozen, how a crack spreads and where the powder really lands are only tested. (world.stet, slides.stet, slipstream.stet)
- **A press keeps the porter away.** If he's resting, even the briefest one sets his wait to over half a minute. That he then waits is only tested. He comes out by himself only for a waiting train, and sending him to a row with no train changes nothing. That he does come out is only tested. (world.stet)
- **Everything on the canvas is drawn from the flaps.** One function does all the drawing, and it's given only the flaps and the canvas. At each tick that's shown, the display gets the world's picture, with one face to a tile, and only `turn_flaps` changes a flap. The proof stops at the shaders, and doesn't cover the page's markup or styles. (app.stet, display.stet)

One more rule is proved of the source, but isn't promised on a browser's GPU, which may round differently. **A flap gets a new face only by turning from its last one,** and at 60 frames a second no turn is over within its first frame. On a slower screen one can be. (flap.stet)

### Only tested

- How snow moves within those limits: its fall, drifts, cornices, slides and plumes, that a clatter or a sweep makes the train below later, and how the mittens plough, fling, carve and pat.
- That the picture spells out the right times and delays, and shows each flake where it is. Falling snow passes behind the letters, and the mittens, stray letters and announcements are in front of it all.
- That every flap turns to the picture's face, and that the screen shows it. The page's tests catch a tile halfway over, and compare tiles all over the rows with the picture. They look for lettering, flakes, drifts, clouds, stray letters, both mittens, the engine, the plume and the announcements, and see that the markup puts only the sound button over the canvas.
- That a sweep of 18 or 30 seconds frees each row's train, that an arrival keeps off its time, and which rows count and blink their flakes.
- That the porter gets an unattended board through the week, with every report adding up, and that the header, the costs and the report are spelled out in tiles.
- That the report's snow is off the board within three seconds of a second try, even in Friday's squall, with every tile buried or under a wild mitten. That Ctrl+R, Command+R, a drag and a cancelled touch book nothing.
- How much snow comes in on each day, that over 82% of Friday's lettering shows on average, and that a four-second sweep on Friday frees a train or gets its flakes counted.
- That the bests outlast a visit and a second tab, and that the board plays on if they're nonsense or can't be saved. A browser has no lock on its storage, so if two tabs save within a few milliseconds, the one with the better total puts it back.
- What the announcer says at night, in greeting and about a blank row, and what a screen reader gets.
- That the sound button is clear of the tiles, in 64 sizes of window, and that the mitten is under the pointer. Ctrl and the welcome are tested too, though not on a Mac.
- That the same drag ploughs or flings at 10 to 120 frames a second.
- That the world outlives a lost GPU, even in a hidden tab, and that what's brushed on the blank screen is ignored.
- That nothing panics or loops for ever.

The sounds are tested for their levels, but nobody has listened to them, no test checks that a blank row is silent, and the shaders have only run on a software GPU.

### Checked as it runs

None of the rules above is left to a check at run time. About 75 sums, indexes and ranges keep Stet's guards, which `stet check -v` lists.

## The code

It's all in site/src. Start with world.stet, which steps everything 30 times a second on the CPU, and paints a picture of one face to a tile.

| | |
|-|-|
| The rules | board, snow, inland, train, timetable, evening, week, bests |
| How snow moves | weather, falling, ledges, drifts, slides, slipstream |
| Who's there | mitten, wool, porter, announcer, script, services |
| What each tile should show | picture, face, palette, font, lettering, paint_rows, paint_snow, powder, strays, stragglers |
| The GPU's flaps and glow | flap, display, framing |
| The page | app, pointer, scorebook, speaker, noises |

The page uses Stet's look, icons and widgets/shortcuts. It has no table in its markup, only a hidden header and list of the rows for a screen reader. The bests go straight to `Storage` and not in a `storage.slot`, whose handlers would keep the claims in app.stet from being proved.
