# Delayed by Its Own Snow

A storm has got inside a departure board of 26,352 hinged tiles. Snow settles on the lettering, and makes the trains late. Each change of time makes a row clatter, which shakes its drift onto the trains below. An announcer apologises along the bottom, with less and less conviction.

- **Drag along a row** to sweep it. Once it's clear from the time to the delay, its train leaves. The last few flakes blink.
- **Drag slowly** to plough, **quickly** to fling, or **up from underneath** to carve an arch or a cornice.
- **Tap a drift** to start a slide.
- **Press 1 to 6** to send the porter to a row. If you leave the board alone, he comes out by himself.
- The button in the corner turns on the sound.

It needs a browser that has WebGPU.

    stet run      # serves it at http://127.0.0.1:8080
    stet test     # the page's tests need Chromium
    stet prove

## Its rules

These are proved:

- **Snow enters only at the top, and leaves only over an edge.** The flakes on the board always number those that have come in, less those that have spilled. Letting one in changes only a tile of the top line, and spilling one only a tile on an edge. Moving or changing a flake does neither. (snow.stet)
- **A train departs exactly when its row is clear.** At the end of each tick, a train that was waiting has begun to leave if no flake lies on its row, and is still waiting if any does. (world.stet, timetable.stet)
- **More snow means later.** More flakes never mean less delay, ten more always mean more, and only a clear row means none. A quiet row with snow on it has posted a delay that's above 0, and within 11 minutes of the true one. Counting the flakes for this is only tested. (train.stet)
- **A train's clatter starts exactly when its posted delay changes,** and the new delay is the true one. (train.stet)

These are only tested:

- How snow moves between entering and leaving: its fall, drifts, cornices, slides and plumes, that a clatter shakes it onto the rows below, and all that the mittens do.
- That the lettering says what the timetable holds, and that the screen shows it. The page's tests look in the GPU's picture for lettering, flakes, drifts, clouds, stray letters, both mittens, the engine, the plume and the announcements.
- That a departed train is replaced and the new one pulls in, and that nothing panics.

Everything in the board is shown by tiles flipping, because one face for each tile is all that the GPU is told. That's how it's built, and no claim says so. The sounds are tested for their levels, but nobody has listened to them, and the shaders have only run on a software GPU.

## What the brief left open

- A row is its lettering and the eight lines above that. Snow that's flying through it doesn't count.
- A new train has to finish pulling in before it can leave. If nothing has settled by then, it leaves on time.
- Ten flakes are a minute, and a time gets earlier again as its snow goes. The board usually waits for a change of 12 minutes, or it would never stop clattering.
- A clatter can't shift the layer that's frozen to the tops of the letters. That takes a mitten.
- Brushed letters gleam and shed snow for ten seconds, or no row could be cleared in a storm.
- A plume is real snow, which the train takes from the air and from its neighbors' drifts. The gray cloud around it and the stray letters are only flipped tiles, and delay nobody.

## The code

It's all in site/src. Start with world.stet, which steps everything 30 times a second on the CPU, and paints a picture of one face to a tile.

| | |
|-|-|
| The rules | board, snow, train, timetable |
| How snow moves | weather, falling, ledges, drifts, slides, slipstream |
| Who's there | mitten, wool, porter, announcer, script, services |
| What each tile should show | picture, face, palette, font, lettering, paint_rows, paint_snow, powder, strays, stragglers |
| The GPU's flaps and glow | flap, display, framing |
| The page | app, pointer, speaker, noises |

The page uses Stet's look, icons and widgets/shortcuts. It has no table in its markup, only a hidden list of the trains for a screen reader.
