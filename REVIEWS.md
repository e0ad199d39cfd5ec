# Reviews

## 2027-01-08, at 3dec67f

Places are in cells, as (column, row) from the top left. The bed is 160 rows tall, and the sand is laid to row 86.

**On the page, in Chromium:** scenes laid out in a pause and then played, drags deep into sand and to the top edge, Space let go after the focus was lost, a second touch on the buttons, fresh sand and pauses between turns of the window, and 60 random steps.

**On the engine:** 40 scenes of 12 pebbles dragged down onto the cracks, 24 runs of 150 random presses, drags, pauses and changes of flow, rows of pebbles on 8 beds, and waking at Flows 10 to 50. Nothing panicked. In the scenes and the random runs, no grain was lost, no two solids met, no water entered one, and no plug lasted 7 seconds once it was left alone.

### Bugs

**1. A row of pebbles on the sand plugs every crack for good.**

- *Input.* Open the page at 360 by 640, which gives three cracks. Set Flow to 0, and press Fresh sand. Drop nine pebbles, pausing to drag each, so that all twelve lie on the sand in an even row, at columns 8, 24, 40 and so on to 184. Set Flow to 50, press Play, and touch nothing.
- *Right answer.* The pressure clears each crack within 20 seconds. README.md says, as the ticket on pressure did, "At Flow 50 or more, with nobody touching, no crack stays plugged for over 20 seconds." It also says that pebbles stop the spring only "until they're thrown".
- *What it did.* All three gauges read "0% plugged" for the 90 seconds that I watched, at pressure 100 once they'd filled, and for 25 more at Flow 100. The row stayed where it was, though open sand showed between most of the pebbles. The hint said "Stones have closed every way up. Drag one out."
- On the engine, the same row on beds that already had craters stayed plugged for the whole minute on 5 of 8 (seeds 3, 4, 6, 7 and 8).

**2. A burst under the fourth vent passes over the nearest sleeping vent.** This one is small.

- *Input.* At 1280 by 800, set Flow to 30 and hold the fourth vent, at (224, 60), until its pressure is 100. The third and fifth vents are both asleep then.
- *Right answer.* The fifth wakes. README.md says that "the whole burst goes to the nearest vent that's asleep". The fifth is 56 cells away, and the third is 68.
- *What it did.* The third boiled, and the fifth stayed asleep. The engine did the same at each of seven flows from 10 to 45. At Flow 50, both were boiling before the burst.

### For the owner to decide

- **Should sand go through a pebble that's in its way?** In a pause, drag a pebble down from (172, 60) to (172, 100), beside the one that rests near (186, 83). A tower of sand about 25 cells tall grows out of the top of the resting pebble. A drag down a boiling vent to row 120 leaves towers 40 to 55 cells tall. README.md speaks only of "steep heaps", and no claim limits which grains a body shoves, or where.
- **Should every button hear a second touch?** While one touch holds a pebble, a tap on "Drop a pebble" or "Fresh sand" does nothing, and the spring stays paused. A tap on Play is lost too, if the touch on the bed lifts just before it does.
- **Should a press that moves nothing end a throw?** The ticket says that a caught pebble doesn't finish its throw, and also that a pause with no pebble moved changes nothing. A press on the middle of a thrown pebble meets both, and the program ends the throw, as README.md says.

## 2027-01-08, second review, at 4fdd1d5

This one looked where the first didn't: at fingers, geysers, throws, older beds and the released page. The first review's bugs weren't tried again.

**On the released page, in Chromium:** presses on the sleeping vents of 30 fresh beds, beds left alone for up to 4 minutes, plugs thrown at the wall, a second touch on Flow, a lost graphics context and high contrast. The layout held at 840 sizes, with three cracks and five, with a mouse and with touch. Memory stayed level over 300 pours of fresh sand.

**On the engine:** presses on the sleeping vents of 80 fresh beds, twelve geysers in a row from one vent, full geysers from 12 beds, three waking bursts in a row, 168 slides of a finger, and false readings of "plugged" at Flows 5 and 10, of which there were none. Nothing panicked.

### Bugs

**1. On some fresh beds, holding a vent doesn't cover it.**

- *Input.* Open the page at 1280 by 800, wait a second, and hold the sand right over the first crack, at (40, 95). It depends on the bed. Trying the first, third and fifth vents, I met it on 2 of 30 loads. On the engine it's 4 of seeds 1 to 40: run `start(5, seed)` for 360 ticks at Flow 50, and hold row 95 at column 40 for seeds 10 and 34, column 156 for seed 2, or column 280 for seed 6. Seeds 2, 10 and 34 do it with three cracks too.
- *Right answer.* The gauge says "covered" and pressure builds, as on the other beds. README.md says "Press and hold on a vent to cover it", and the pressure ticket's case 3 covers this vent on a fresh bed. Nobody had dropped or moved a pebble.
- *What it did.* The finger stopped on the edge of the pebble that the page puts beside that vent, with its tip in open water, about 10 cells above the sand. After 20 seconds the gauge still read "12% asleep", at pressure 0, and the hint hadn't changed.

**2. If the browser resets its graphics, a paused bed goes blank, and the bedrock never comes back.**

- *Input.* Open the page at 390 by 844, and pause. Make Chromium lose and restore the canvas, as it does when its GPU process restarts. I sent DevTools' `Browser.crashGpuProcess`, with the GPU emulated by `--enable-gpu --use-angle=swiftshader --enable-unsafe-swiftshader --ignore-gpu-blocklist --enable-gpu-rasterization`. I haven't seen it happen unprompted.
- *Right answer.* The same picture comes back, since the spring itself is unharmed. README.md says that each rock is drawn over all of its solid cells.
- *What it did.* The whole bed was blank for the 15 seconds that I waited, under a hint that said "Drag a pebble". Play brought back everything but the bedrock, whose place showed the flat olive of a gap in the sand. It was still missing 15 seconds later. Fresh sand brought it back, at the cost of the scene. The bedrock goes in the same way if the spring is playing.

**3. A pebble that's thrown at the wall hangs in open water.** This one is small.

- *Input.* At 390 by 844, pause. Drag the pebble at column 147 out of the way, to (60, 50). Drag the rightmost one up, over to column 157, and down until it plugs the third crack. Press Play, and wait 7 seconds. The pebble has to be a small one, as it was on 2 of 4 loads.
- *Right answer.* It falls once it has stopped rising, as the larger ones did. README.md says that no pebble "is left hanging in the water".
- *What it did.* It stood quite still against the right wall, at (186, 49), for 1.4 seconds, and then fell. On the engine, dropping pebbles on three beds also left two hanging away from any wall, for 0.7 and 0.9 seconds.

### For the owner to decide

- **Should the gauges show their pressure in high contrast?** With forced colors on, a gauge that has been covered for 4 seconds looks empty. The crack still glows.
