# The Dancing Sand Spring

This page is a clear spring that you can put a finger in. Water rises through a cutaway of colored sand by the loosest route that it can find. Where it can carry the grains they boil, and in time they sort themselves into craters with pale rims and dark throats.

All the water comes in by **cracks** in the bedrock. A **vent** is the way that one crack's water takes up through the sand. When you cover one, pressure builds behind it, and the water has to find another way.

## Running it

The page is written in Stet, whose pages are experimental, and it has been tried only in Chromium. It needs Node 22.15 or later, and its tests also need Chromium and Python 3.

    stet run --watch    # serves it at http://127.0.0.1:8080
    stet prove --thorough && stet test --thorough --scripts
    stet release        # writes the site to site/dist

### Your first minute

Every bed is different, so your figures and times will vary a little.

1. Run `stet run --watch`, and open http://127.0.0.1:8080 in a window that's wider than it's tall. If your system asks for less motion, the page starts paused, so press "Play".
2. Look at the five gauges, which give each crack's share of the water. The second and fourth usually say about "33% boiling", and the others about "11% asleep". The hint under the title says "Press and hold on a boiling vent."
3. Press on the top of the sand over a gauge that says "boiling", and hold for 5 seconds. A finger comes down, and the gauge says "covered" and fills with pressure. The hint says "Keep holding. The water has to find another way up."
4. While you hold, watch another gauge turn to "boiling", usually within 3 seconds. The hint then says "The water has broken through somewhere new."
5. Let go. The vent erupts, and its gauge says "boiling" again as it empties.
6. Press "Fresh sand", wait until two vents boil, and press "Drop a pebble". It sinks in one of them, and usually within 10 seconds that gauge says "0% plugged". The hint says "A pebble has plugged a crack. You can drag it out. Pressure is building." Leave it, and about 7 seconds later the spring throws it out.
7. Slide "Flow" all the way to the left. Every gauge says "0% asleep", and the hint says "With no flow, the sand settles. See how it has sorted itself."

You can also turn the flow up to wake every vent, drag the pebbles, and press "Pause" to set them out in a scene. On a touch screen you can use several fingers. With a keyboard, Tab to the picture, aim with the arrow keys, and hold Space.

## Words that the rules use

- The bed is a grid of **cells**, 160 tall and 64 wide for each crack. A cell holds water, one grain or part of something solid. A pebble is 11 to 15 cells wide.
- A **patch** is a square of 4 cells by 4. The water finds its route by patches, and each has a looseness that goes from firm to fully loose in 12 steps.
- A **tick** is one step of time, and there are 60 in a second. The Flow slider, from 0 to 100, sets the **supply** of water in each.
- A vent is **blocked** while it's covered by a finger or plugged by pebbles. A **burst** spends the pressure that has built behind it, as extra water.
- A **hold** lasts for as long as any vent is covered. A vent is **new** to a hold if it wasn't boiling in the hold's first tick, or in the tick before, whether or not it's a burst that wakes it. So one that you covered while it boiled isn't new, even if it boils again while another finger keeps the hold going.

## What's proved

Everything in this section is proved, for every call that finishes. The first four headings are the rules of SPEC.md, which hold through every burst and every pause. Start reading their claims at `Spring`, in site/src/world/spring.stet.

### The number of grains of each size never changes

This holds for everything that can be done to a spring, whatever the water, the pebbles and the fingers do.

### A patch loosens only when the upward flow is enough for its grains

- A patch gets looser only if the water in it is rising, at least as strongly as the mean weight of its grains.
- Every fourth tick, a patch that the flow can't carry gets firmer by at least one step, so it's quite firm within 0.8 seconds. Sand that it can carry gets a step looser, unless its patch has a solid cell or is packed down by a finger.
- A finger packs only the patches that reach below the middle of its tip, within 18 cells to either side.
- The water moves a grain one cell at a time, and makes two trade places only if both their patches are at least half loose. A grain in a firmer patch moves only into open water, and only if there's water under it, or beside it to roll into. If it's at rest with neither, the water leaves it just as it is.
- Nothing else moves a grain, except a pebble or a finger that shoves it aside to make room. Those can shove firm sand too.

### Water never passes through a stone or a finger

- The solid cells are exactly those that the bed was laid with, and those whose middles are in a pebble or a finger. No cell belongs to two of those at once.
- No water crosses any side of a patch that has a solid cell in it.

### Blocked flow takes the remaining paths

These hold whatever numbers the solver comes up with.

- The route is found afresh every fourth tick, and sooner if a solid gets in its way. So a path that opens, or a change of flow, can wait three ticks.
- All the water that enters a patch leaves it, and the same total passes every depth.
- That total is the whole supply, and the water of any bursts, whenever patches with no solid cell lead from the bottom to the top, joined by their sides. If none do, the bed is **sealed**, and nothing flows.
- So the whole supply flows if a square of 7 cells by 7 could slide from the bottom to the top, going up, down or sideways.

### Pressure builds behind a blocked vent, and every burst is paid for

- In every tick, the water that flows beyond the supply is exactly the pressure spent, at one fixed rate. None is spent in a sealed bed.
- Each crack's pressure starts at 0, and stays within 0 to 100. It rises only while the vent reads "covered" or "plugged", and then steadily, so that it's full in 6 seconds at Flow 50, or 3 at Flow 100.
- It falls only in a burst, which spends all of it within 100 ticks of flow. None builds at that crack meanwhile.
- A vent that stops being blocked starts a burst in the next tick.
- A full crack's countdown starts a burst within 16 ticks, unless someone holds its plug. That short wait lets the gauge be seen full.
- When a burst under a finger chooses a vent to wake, it takes the nearest that's asleep, or else the nearest that's waking, counting in cells.
- At Flow 0, pressure neither builds nor is spent. It can take up to four ticks to start again.

### No pebble is lost, or taken by mistake

- A tick keeps every pebble, and throws none while someone holds it.
- If a press is on a pebble that nobody is holding, the rule for picking up chooses that one, and never a neighbor.
- A fresh bed's pebbles are dropped clear of a finger that comes down right over any crack.

### No time passes in a pause

- A paused frame is given no ticks. While pebbles are dragged in a pause, no tick passes, no finger moves, no pressure builds or is spent, and no patch loosens or settles.
- A pebble that nobody holds stays where it is, even in open water, and keeps the rest of any throw. One that's caught loses its throw.
- A pebble stays in its hand for as long as that touch lasts.
- A grain moves only if a pebble shoves it. While no pebble is held, nothing in the spring moves.
- The water's route changes only if a pebble has moved.

### The hint follows the readings of the vents

- It says that the water has broken through exactly when a new vent has boiled at some time in this hold.
- Until then, it says "Keep holding" if some vent is asleep or waking, and otherwise that there's no vent left to wake.
- It says none of those while the spring is paused or has no flow. A hold goes on through both.
- The hints for a plug, and for no vent left to wake, add "Pressure is building" exactly when a reading says that it's building at some crack. No other hint does.

## What's only tested

The proofs stop short of the things below, which are only tested. So is everything under "The remaining rules". Most tests use a few fixed seeds.

- No call panics or hangs.
- The census counts each size of grain rightly, and the page shows those counts and those grains.
- Loose grains do boil, and they go where they should.
- A bed is laid with just the bedrock solid, and each crack has room for the square of 7 cells.
- The water favors the loosest route, and is shared between those that are open. The eddies and the trails keep out of solid cells too.
- The vents are read rightly in every tick, and a plug counts as held just when it is.
- The spring runs a full crack's countdown, and uses the rule for picking up. The page runs no ticks in a pause, and shows the hint for the latest hold.
- Every vent of a fresh bed can be covered, though its pebbles may roll as they land. This is tested on 80 beds.

## The remaining rules

None of these is proved.

### Sand and fingers

- Firm sand stops a finger that's pressed above it, and it plunges into loose sand. One that's pressed below the surface slowly digs down, until its tip is 3 cells below the press. It never goes more than 38 cells below the level that the sand was laid to.
- A finger packs down the sand beneath it, except while a burst comes up under it. Otherwise the water would just slip round it.
- Covering a vent wakes another. That takes enough water, so if the flow is low, or several vents are open already, those may just boil harder until the pressure bursts.
- A pebble or a finger shoves just the sand that's near it, in play or in a pause. A pebble heaps it wider than it's high, and not on top of another pebble, and the sand closes in behind it.
- After 20 seconds at the flow that the page starts with, each boiling vent has left a rim of fine sand on both sides, a hollow between them, and a coarse throat. This is tested on six of the page's own beds, with three cracks and with five.

### Pebbles

- A pebble rests on firm sand and sinks in a vent, where it may plug the crack. Pulling it straight up gets it out, if nothing but sand lies on it.
- While the spring plays, no pebble that nobody holds stands still for over half a second with only water under it.
- At Flow 50 or more, with nobody touching, no crack stays plugged for over 20 seconds, however the pebbles lie. This is tested with dropped pebbles, heaps, rows and 40 random crowds, and from every place in the bedrock where a pebble can be wedged.

### Bursts

A burst is as strong at a low flow as at a high one. There are four ways to burst.

1. **You let go.** The vent erupts, even if it was asleep. A tap gives a puff, and a full one throws sand at least 50 cells above the level that the bed was laid to.
2. **It wakes a vent.** At 100 under a finger, the whole burst goes to the vent that it chooses, and that boils.
3. **It comes up round the finger.** With no vent left to wake, the sand boils up beside the finger, which sinks in. The gauge still says "covered".
4. **It pops a plug.** At 100 behind a plug that no finger covers, the pebbles that are buried over the crack are thrown up out of the sand, with any that lie on them. If none is buried there, as when a row lies right across the sand, all that are over the crack are thrown. They land about halfway to the next crack, turn back from a finger, and fall if a wall or a stone holds them up.

These rules say what happens where those meet.

- If the finger lifts during a burst, the rest comes up its own vent. If a finger comes down on an eruption, the rest boils up round it.
- If the vent that a burst is waking gets blocked, the burst picks another.
- A crack waits at 100 while someone holds its plug, or a pebble right on top of that. If a finger covers it too, it can still wake another vent.
- Only a pop throws a plug. Any other burst just shifts one that's in its way, as when a pebble falls into a geyser or lies under a finger. With less than 10 left, it does that only if there's no other way up.
- A burst that can't get up its own crack takes the remaining paths, and waits only if there are none.

### Pausing

- A press that picks up a pebble leaves the spring paused. Any other press on the bed starts it and brings down a finger. "Drop a pebble" and "Fresh sand" start it too.
- A press picks the same pebble as it does in play, and the pebble is seen to follow the hand in the same way. Its middle goes to the hand, so a press on its edge moves it a little. One that's been let go falls or sinks once the spring plays.
- A pebble stays in the hand when the spring is paused or played, by the mouse, the keyboard or a second touch.
- Space keeps hold of a pebble until it's let go, even if you Tab to Pause and back. A finger is lifted when the focus leaves the picture. Clicking Pause or Play while Space is held leaves the focus where it is.
- If no pebble is moved, the spring goes on just as it would have without the pause, even if one was pressed, or pulled against rock. The limits give the one exception, for a thrown pebble.
- Sand doesn't slump in a pause. In a boiling vent, the sand that a pebble shoves fills the gaps nearby first, which can leave an open tunnel until the spring plays.
- The paths and the gauges show the route round the pebbles as they now lie. So a vent can read "plugged" in a pause, though its pressure waits. A caught pebble that's left plugging a crack can be thrown again.

### The gauges and the picture

- Each gauge fills with its crack's pressure, and gives a screen reader the number. The crack glows brighter as it fills. A burst's water counts in the share of the vent that it comes up.
- The gauges are brought up to date as soon as a hold begins, breaks through or ends, or pressure starts or stops building.
- The grain counts are taken afresh from the bed four times a second.
- "Fresh sand" makes a new bed, with counts of its own and no pressure.
- Each pebble, finger and rock is drawn over all of its solid cells, and at most one cell beyond them, going by the pixel at the middle of each cell. The overhang hides the cells' square corners, and water may pass behind it.
- If the browser loses and restores its graphics, the same picture comes back by itself within 2 seconds, and the spring stays paused or plays on. test/graphics_reset.py tests this by crashing Chromium's GPU process.

### The window

These are tested at some 120 sizes, with a mouse and with a touch screen, and with one set of fonts.

- In any window from 360 by 640 up, either way round, the whole bed, the hint, the gauges and the five controls are on the screen at once. Only the grain counts may need a scroll. The controls and the gauges' words stay their usual size.
- A bed that's poured in an upright window has three cracks, and otherwise five. Turning or resizing only scales it, and keeps its pressure. A press lands on the sand that's drawn under it.
- The bed keeps its proportions. It's as wide as an upright phone. In a sideways window it takes at least 60% of the height, unless the window is too nearly square for five cracks to be that tall.
- On a sideways phone, the controls go beside the bed.
- Each gauge is under its own crack, touches no other, and shows its whole share and word. Under a small bed, those take two lines.

## Limits

- One solid cell blocks its whole patch, so a chink that's too tight for the square of 7 cells may count as sealed. An upright gap of 4 to 6 cells lets water by only if it lines up with a patch, one of 3 never does, and a slanting one can be sealed at over 8. So pebbles can stop a vent, or the whole spring, until they're thrown, while a gap still shows.
- Nothing proves that a way will ever open for a burst that waits in a sealed bed.
- A finger that plunges into a boiling vent goes on piling sand against itself, which then slumps.
- A finger stops on a pebble that has come to lie in its way.
- While a touch is on the bed, Pause and Play are the only buttons that hear a second one, and the first must stay down until that tap ends.
- A press on a thrown pebble ends its throw, in play or in a pause, even if it moves nothing.
- In high contrast, only the crack's glow shows its pressure to the eye.

The spring also takes some liberties with nature.

- Only the cut is simulated. Each crater behind it is drawn by turning the cut's own surface about the vent. The light and the eelgrass are decoration.
- Every grain fills one cell, whatever its size. The eddies and spurts that toss the grains are added to the steady flow that the rules speak of, in proportion to it.
- A burst's water drives straight up from its crack, whether the sand there is loose or firm, and spurts less than the supply does. No sand slows a thrown pebble.
- Sand that has been loose with no room to boil, as over a sleeping crack, is drawn with its grains trading places with others a few cells away. That hides the square edges of its patches. The cloud in the gaps is decoration, and isn't made of grains.
- Only one pebble or finger at a time crosses the top of the picture at any place. The next waits out of sight, so a pebble that's dropped on a finger, or a second finger in the same place, comes down when the first has left.
- A pebble or a finger shelters a crust of sand from the flow. That crust is firm, but gives way to it if there's loose sand just under or beside the crust.

## The code

All of it is in site/src. There, a *body* is a pebble or a finger. A body *shoves* sand, and a burst *kicks* a pebble.

| Where | What |
|-|-|
| rules/ | The bed, its patches and the flow, with the claims that the rules rest on. way.stet, sides.stet and gap.stet are only for proofs |
| world/spring.stet | The whole simulation, and the steps of a tick |
| world/body.stet, moving.stet, shoving.stet | A body's shape, how it moves, and where the sand in its way goes |
| world/finger.stet, pebble.stet | What each kind of body does in a tick |
| world/grip.stet, dragging.stet | Picking up and letting go of a pebble, and dragging one in a pause |
| world/pressure.stet, bursts.stet, spending.stet | One crack's pressure, and the steering of them all. spending.stet is only for proofs |
| world/plugs.stet, flight.stet | Which pebbles a burst kicks, and the path that they take |
| The rest of world/ | The fresh bed, the water's route, the vents' readings and the grains' motion |
| picture/ | The sand, the cloud, the floor and the bedrock, painted as pixels |
| hold.stet | Whether a new vent has boiled during a hold |
| engine.stet | The way in to all of the above, which run as Wasm |
| canvas/ | What's drawn with the canvas's own pen |
| animation.stet, pace.stet, reporter.stet | The frame loop, how far each frame goes, and when the gauges are told |
| The rest | The page's state and its views |

Each test is in the .tests file that's named for its subject. The steps that several of those share are in spring_helpers.tests, page_helpers.tests and world/wedge_helpers.tests.

The page uses Stet's look and icons. It leaves out widgets/shortcuts, whose commands run once for a press, because its keys aim and hold. It leaves out tooltips because every control has words on it.
