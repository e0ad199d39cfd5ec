# The Dancing Sand Spring

A clear spring that you can put a finger in. Water rises from cracks in the bedrock, through a cutaway of colored sand, by the loosest route that it can find. Where it can carry the grains they boil, and in time they sort themselves into craters with pale rims and dark throats.

- **Press and hold** on a vent to cover it. Pressure builds behind it until another breaks through, or until you let go and it erupts. Your finger plunges into loose sand and stops on firm, unless you press deeper, and then it slowly digs down to there. On a touch screen you can use several.
- **Drop a pebble,** or drag one. It rests on firm sand and sinks in a vent, where it may plug the crack until you pull it out or the pressure throws it. Pulling straight up will do, if nothing but sand lies on it.
- **Pause** to set up a scene. You can drag the pebbles, and each stays where you leave it until the spring plays again.
- **Turn the flow** up to wake every vent, or off to see the craters settle.
- **With a keyboard,** Tab to the picture, aim with the arrow keys, and hold Space.

Under each crack is its share of the water, in a gauge that fills with its pressure. The grain counts are taken afresh from the bed four times a second.

It's written in Stet, whose pages are experimental, and has been tried only in Chromium. It needs Node 22.15 or later, and its tests need Chromium and Python 3.

    stet run --watch    # serves it at http://127.0.0.1:8080
    stet prove --thorough && stet test --thorough --scripts
    stet release        # writes the site to site/dist

## The rules

The three rules are claims on `Spring`, its `tick` and its `drag_pebbles`, in site/src/world/spring.stet. There are 60 ticks a second, and a patch is 4 cells by 4. A proof covers every call that finishes. That none panics or hangs is only tested. The bugs in REVIEWS.md have all been mended.

### The number of grains of each size never changes

This is proved for everything that can be done to a spring, whatever the water, the pebbles and the fingers do. "Fresh sand" makes a new bed, with counts of its own.

It's only tested that the census counts each size rightly, and that the page shows those counts and those grains.

### A patch loosens only when the upward flow is enough for the grains that it holds

These are proved:

- A patch gets looser only if the water in it is rising, at least as strongly as the mean weight of its grains.
- Every fourth tick, a patch that the flow can't carry gets firmer by at least one of 12 steps, so it's quite firm within 0.8 seconds. Sand that it can carry gets a step looser, unless its patch has a solid cell or is packed down by a finger. A finger packs only the patches that reach below the middle of its tip, within 18 cells to either side.
- The water moves a grain one cell at a time, and makes two trade places only if both their patches are at least half loose. A grain in a firmer patch moves only into open water, and only if there's water under it, or beside it to roll into.
- The water leaves a grain just as it is if it's at rest in a firm patch, with no water under or beside it.
- Nothing else moves a grain, except a pebble or a finger that's making room for itself. That can shove firm sand too.

It's only tested that loose grains do boil, where they go, and that a finger does pack the sand down, except while a burst comes up under it. It's also only tested that a pebble or a finger shoves just the sand that's near it, in play or in a pause, and that a pebble heaps it wider than it's high, and not on top of another pebble.

### Water never passes through a stone or a finger

These are proved:

- The solid cells are exactly those that the bed was laid with, and those whose middles are in a pebble or a finger. No cell belongs to two of those at once.
- No water crosses any side of a patch that has a solid cell in it.

These are only tested:

- That a bed is laid with just the bedrock solid.
- That each pebble, finger and rock is drawn over all of its solid cells, and at most one cell beyond them. The tests read the pixel at the middle of each cell. The overhang hides the cells' square corners, and water may pass behind it.
- That the eddies and the trails keep out of solid cells too.

### Blocked flow takes the remaining paths

The route is found afresh every fourth tick, and sooner if a solid gets in its way. So a path that opens, or a change of flow, can wait three ticks. These are proved, whatever numbers the solver comes up with:

- All the water that enters a patch leaves it, and the same total passes every depth.
- That total is the whole supply, and the water of any bursts, whenever patches with no solid cell lead from the bottom to the top, joined by their sides.
- **So the whole supply flows if a square of 7 cells by 7 could slide from the bottom to the top, going up, down or sideways.**

**Water goes by patches, so a chink that's too tight for that square may count as sealed.** One solid cell blocks its whole patch. So pebbles can stop a vent, or the whole spring, until they're thrown, while a gap up to 6 cells wide still shows, or more on a slant. For scale, a pebble is 11 to 15 cells wide.

These are only tested:

- That an upright gap of 4 to 6 cells lets water by only if it lines up with a patch, and that one of 3 never does. A slanting gap can be sealed at over 8.
- That each crack of a fresh bed has room for that square.
- That the water favors the loosest route, and is shared between those that are open.

### Pressure builds behind a blocked vent, and every burst is paid for

Each crack has a pressure from 0 to 100. These are proved, for every tick:

- **The water that flows beyond the usual supply is exactly the pressure spent, at one fixed rate.** If the bed is sealed, nothing flows and none is spent.
- Pressure starts at 0, and stays within 0 to 100. It rises only while the vent reads "covered" or "plugged", and then steadily, so that it's full in 6 seconds at Flow 50, or 3 at Flow 100.
- It falls only in a burst, which spends all of it within 100 ticks of flow. None builds at that crack meanwhile.
- A vent that stops being blocked spends its pressure in a burst, starting in the next tick.
- At Flow 0, pressure neither builds nor is spent. It can take up to four ticks to start again.
- No pebble is lost, and none is thrown while someone holds it.

A crack that reaches 100 starts a burst within 16 ticks, unless someone holds its plug. That short wait lets the gauge be seen full. The countdown is proved, but it's only tested that the spring runs it.

A burst is as strong at a low flow as at a high one. In a sealed bed it waits for a way up, and nothing proves that one will open.

It's only tested that the vents are read rightly, that a plug counts as held just when it is, that the page runs no ticks in a pause, that Fresh sand clears the pressure, and that turning or resizing keeps it.

### There are four ways to burst

Apart from the choice of a vent to wake, where a burst's water goes, and what it does there, is only tested. The three rules above are proved through every burst.

1. **Letting go.** The vent erupts, even if it was asleep. A tap gives a puff, and a full one throws sand at least 50 cells above the level that the bed was laid to.
2. **Waking.** At 100 under a finger, the whole burst goes to the nearest vent that's asleep, or else the nearest that's waking, and that boils. It's proved that the choice passes over no nearer one, counting in cells.
3. **Round the finger.** With no vent left to wake, the finger's packing gives way for the burst. The sand boils up beside it, and it sinks in. The gauge still says "covered".
4. **Popping a plug.** At 100 behind a plug that no finger covers, the pebbles that are buried over the crack are thrown up out of the sand, with any that lie on them. If none is buried there, as when a row lies right across the sand, all that are over the crack are thrown. They land about halfway to the next crack, turn back from a finger, and fall if a wall or a stone holds them up. At Flow 50 or more, with nobody touching, no crack stays plugged for over 20 seconds, however the pebbles lie. That's tested with dropped pebbles, heaps, rows and 40 random crowds, and from every place in the bedrock where a pebble can be wedged.

Where those meet:

- If the finger lifts during a burst, the rest comes up its own vent. If a finger comes down on an eruption, the rest boils up round it.
- If the vent that a burst is waking gets blocked, the burst picks another.
- A crack waits at 100 while someone holds its plug, or a pebble right on top of that. If a finger covers it too, it can still wake another vent.
- Only a pop throws a plug. Any other burst just shifts one that's in its way, as when a pebble falls into a geyser or lies under a finger. With less than 10 left, it does that only if there's no other way up.
- A burst that can't get up its own crack takes the remaining paths, and waits only if there are none.

Each gauge fills with its crack's pressure, and gives a screen reader the number. The crack glows brighter as it fills. A burst's water counts in the share of the vent that it comes up. This is only tested.

### A finger that's pressed deep digs slowly into firm sand

Firm sand stops a finger that's pressed above it. One that's pressed below the surface works its way down, until its tip is 3 cells below the press. It never goes more than 38 cells below the level that the sand was laid to. This is only tested.

### Pebbles can be dragged in a pause, and no time passes

A press that picks up a pebble leaves the spring paused. Any other press on the bed starts it and brings down a finger. "Drop a pebble" and "Fresh sand" start it too.

These are proved, for every step of a pause:

- No tick passes, no finger moves, no pressure builds or is spent, and no patch loosens or settles. The three rules still hold.
- A pebble that nobody holds stays where it is, even in open water, and keeps the rest of any throw. One that's caught loses its throw.
- A pebble stays in its hand for as long as that touch lasts.
- A grain moves only if a pebble shoves it. While no pebble is held, nothing in the spring moves.
- The water's route changes only if a pebble has moved.

These are only tested:

- Which presses leave the spring paused, and that a press picks the same pebble as it does in play.
- That the pebble follows the hand as it does in play, and that the page shows it.
- That a pebble that's been let go falls or sinks once the spring plays.
- That one stays in the hand when the spring is paused or played, by the mouse, the keyboard or a second touch.
- That if no pebble is moved, the spring goes on just as it would have without the pause, even if one was pressed, or pulled against rock. A press still ends a throw, as it does at any time.

You may also notice these:

- A pebble's middle goes to the hand, so a press on its edge moves it a little.
- Sand doesn't slump in a pause. A pebble heaps it low, and then it closes in behind. In a boiling vent it fills the gaps nearby first, which can leave an open tunnel until the spring plays.
- The paths and the gauges show the route round the pebbles as they now lie. So a vent can read "plugged" in a pause, though its pressure waits. A caught pebble that's left plugging a crack can be thrown again.
- Space keeps hold of a pebble until it's let go, even if you Tab to Pause and back. A finger is lifted when the focus leaves the picture. Clicking Pause or Play while Space is held leaves the focus where it is.

### The page fits the window

In any window from 360 by 640 up, either way round, the whole bed, the hint, the gauges and the five controls are on the screen at once. Only the grain counts may need a scroll. The controls and the gauges' words stay their usual size.

- A bed that's poured in an upright window has three cracks, and otherwise five. Turning or resizing only scales it, and a press lands on the sand that's drawn under it.
- The bed keeps its proportions. It's as wide as an upright phone. In a sideways window it takes at least 60% of the height, unless the window is too nearly square for five cracks to be that tall.
- On a sideways phone, the controls go beside the bed.
- Each gauge is under its own crack, touches no other, and shows its whole share and word. Under a small bed, those take two lines.

This is only tested, at some 120 sizes, with a mouse and with a touch screen, and with one set of fonts.

### The picture survives a graphics reset

If the browser loses and restores its graphics, the same picture comes back by itself within 2 seconds, and the spring stays paused or plays on. This is only tested, by test/graphics_reset.py, which crashes Chromium's GPU process.

### The hint says when the water breaks through

A hold lasts for as long as any vent is covered. A vent is new if it wasn't boiling in the hold's first tick, or in the tick before. So the vent that you covered while it boiled isn't new, even if it boils again while another finger keeps the hold going.

These are proved, for any run of readings of the vents:

- The hint says that the water has broken through exactly when a new vent has boiled at some time in this hold.
- Until then, it says "Keep holding" if some vent is asleep or waking, and otherwise that there's no vent left to wake.
- It says none of those while the spring is paused or has no flow. A hold goes on through both.
- The hints for a plug, and for no vent left to wake, add "Pressure is building" exactly when a reading says that it's building at some crack. No other hint does.

It's only tested that the vents are read rightly in every tick, and that the page shows the hint for the latest hold. The gauges are brought up to date as soon as a hold begins, breaks through or ends, or pressure starts or stops building. A vent that a burst wakes is new by the same rule as any other.

### Everything else

It's proved that a fresh bed's pebbles are dropped clear of a finger that comes down right over any crack. They may roll as they land, so it's only tested, on 80 beds, that every vent can then be covered.

Two rules of the controls are proved, though it's only tested that the page and the spring use them:

- A frame that's paused runs no ticks.
- A press on a pebble that nobody is holding picks up that one, and never a neighbor.

The rest is only tested, on a few fixed seeds. That includes that covering a vent wakes another, that pebbles sink and can be pulled out, and what the page shows. It also includes that, while the spring plays, no pebble that nobody holds stands still for over half a second with only water under it. Waking by the supply alone takes enough water: if the flow is low, or several vents are open already, those may just boil harder until the pressure bursts.

Sorting is tested on six of the page's own beds, with three cracks and with five, at the flow that it starts with. After 20 seconds, each boiling vent has left a rim of fine sand on both sides, a hollow between them, and a coarse throat.

## Limits

- A finger stops on a pebble that has come to lie in its way.
- While a touch is on the bed, Pause and Play are the only buttons that hear a second one, and the first must stay down until that tap ends.
- A press on a thrown pebble ends its throw, even if it moves nothing.
- In high contrast, only the crack's glow shows its pressure to the eye.

## Liberties that it takes

- Only the cut is simulated. Each crater behind it is drawn by turning the cut's own surface about the vent. The light and the eelgrass are decoration.
- Every grain fills one cell, whatever its size. The eddies and spurts that toss the grains are added to the steady flow that the rules speak of, in proportion to it.
- A burst's water drives straight up from its crack, whether the sand there is loose or firm, and spurts less than the usual supply does. No sand slows a thrown pebble.
- Sand that has been loose with no room to boil, as over a sleeping crack, is drawn with its grains trading places with others a few cells away. That hides the square edges of its patches. The cloud in the gaps is decoration, and isn't made of grains.
- A finger blocks the water, and also packs down the sand beneath it. Otherwise the water would just slip round it.
- Only one pebble or finger at a time crosses the top of the picture at any place. The next waits out of sight, so a pebble that's dropped on a finger, or a second finger in the same place, comes down when the first has left.
- A body shelters a crust of sand from the flow. That crust is firm, but gives way to the body if there's loose sand just under or beside it.

## The code

All of it is in site/src.

| Where | What |
|-|-|
| rules/ | The bed, its patches and the flow, with the claims that the rules rest on. way.stet, sides.stet and gap.stet are only for proofs |
| world/ | The simulation: the water's route, the pressure, the grains' motion, the pebbles and the fingers |
| picture/ | The sand, the cloud, the floor and the bedrock, painted as pixels |
| hold.stet | Whether a new vent has boiled during a hold |
| engine.stet | The way in to those four, which run as Wasm |
| canvas/ | What's drawn with the canvas's own pen |
| The rest | The page: its state, its frame loop and its views |

The page uses Stet's look and icons. It leaves out widgets/shortcuts, whose commands run once for a press, because its keys aim and hold. It leaves out tooltips because every control has words on it.
