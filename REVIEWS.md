# Reviews

## 2027-01-08, at 3dec67f

Places are in cells, as (column, row) from the top left. The bed is 160 rows tall, and the sand is laid to row 86.

**On the page, in Chromium:** scenes laid out in a pause and then played, drags deep into sand and to the top edge, Space let go after the focus was lost, a second touch on the buttons, fresh sand and pauses between turns of the window, and 60 random steps.

**On the engine:** 40 scenes of 12 pebbles dragged down onto the cracks, 24 runs of 150 random presses, drags, pauses and changes of flow, rows of pebbles on 8 beds, and waking at Flows 10 to 50. Nothing panicked. In the scenes and the random runs, no grain was lost, no two solids met, no water entered one, and no plug lasted 7 seconds once it was left alone.

### Bugs

**1. A row of pebbles on the sand plugs every crack for good.**

- *Input.* Open the page at 360 by 640, which gives three cracks. Set Flow to 0, and press Fresh sand. Drop nine pebbles, pausing to drag each, so that all twelve lie on the sand in an even row, at columns 8, 24, 40 and so on to 184. Set Flow to 50, press Play, and touch nothing.
- *Right answer.* The pressure clears each crack within 20 seconds. README.md says, as the ticket on pressure did, "At Flow 50 or more, with nobody touching, no crack stays plugged for over 20 seconds." It also says that pebbles stop the spring only "until they're thrown".
- *What it did.* All three gauges read "0% plugged" for the 90 seconds that I watched, at pressure 100 once they'd filled, and for 25 more at Flow 100. The row stayed where it was, though open sand showed between most of the pebbles. The hint said "Stones have closed every way up. Drag one out."
- On the engine, the same row on beds that already had craters stayed plugged for the whole minute on 5 of 8 (seeds 3, 4, 6, 7 and 8).

**2. A burst under the fourth vent passes over the nearest sleeping vent.** This one is small.

- *Input.* At 1280 by 800, set Flow to 30 and hold the fourth vent, at (224, 60), until its pressure is 100. The third and fifth vents are both asleep then.
- *Right answer.* The fifth wakes. README.md says that "the whole burst goes to the nearest vent that's asleep". The fifth is 56 cells away, and the third is 68.
- *What it did.* The third boiled, and the fifth stayed asleep. The engine did the same at each of seven flows from 10 to 45. At Flow 50, both were boiling before the burst.

### For the owner to decide

- **Should sand go through a pebble that's in its way?** In a pause, drag a pebble down from (172, 60) to (172, 100), beside the one that rests near (186, 83). A tower of sand about 25 cells tall grows out of the top of the resting pebble. A drag down a boiling vent to row 120 leaves towers 40 to 55 cells tall. README.md speaks only of "steep heaps", and no claim limits which grains a body shoves, or where.
- **Should every button hear a second touch?** While one touch holds a pebble, a tap on "Drop a pebble" or "Fresh sand" does nothing, and the spring stays paused. A tap on Play is lost too, if the touch on the bed lifts just before it does.
- **Should a press that moves nothing end a throw?** The ticket says that a caught pebble doesn't finish its throw, and also that a pause with no pebble moved changes nothing. A press on the middle of a thrown pebble meets both, and the program ends the throw, as README.md says.
