# The Dancing Sand Spring

A clear spring that you can put a finger in. Water rises from cracks in the bedrock, through a cutaway of colored sand, by the loosest route that it can find. Where it can carry the grains they boil, and in time they sort themselves into craters with pale rims and dark throats.

- **Press and hold** on a boiling vent to cover it, and watch another break through. Your finger plunges into loose sand and stops on firm. On a touch screen you can use several.
- **Drop a pebble,** or drag one. It rests on firm sand and sinks in a vent, where it may plug the crack until you pull it out.
- **Turn the flow** up to wake every vent, or off to see the craters settle.
- **With a keyboard,** Tab to the picture, aim with the arrow keys, and hold Space.

Under each crack is its share of the water. The grain counts are taken afresh from the bed four times a second.

It's written in Stet, whose pages are experimental, and has been tried only in Chromium. It needs Node 22.15 or later, and its tests need Chromium.

    stet run --watch    # serves it at http://127.0.0.1:8080
    stet prove --thorough && stet test --thorough --scripts
    stet release        # writes the site to site/dist

## The rules

The three rules are claims on `Spring.tick`, in site/src/world/spring.stet. A proof covers every tick that finishes. That none panics or hangs is only tested.

**The number of grains of each size never changes.** This is proved, whatever the water, the pebbles and the fingers do. "Fresh sand" makes a new bed, with counts of its own.

**A patch loosens only when the upward flow is enough for the grains that it holds.** A patch is 4 cells by 4. It's proved that one gets looser only if the water in it is rising, at least as strongly as the mean weight of its grains. Sand takes up to 0.8 seconds to settle once the flow drops. How grains move in loose and firm sand is only tested.

**Water never passes through a stone or a finger, and blocked flow takes the remaining paths.** It's proved that after each tick no water crosses any side of a patch that has a solid cell in it, that all the water that enters a patch leaves it, and that the same total passes every depth. The solver's route is checked on every call, and if it can't be made watertight with the whole supply, the water stands still. These are only tested:

- That the water stands still only when stones leave no way up. The test compares it with a flood fill.
- That it favors the loosest route.
- That the solid cells are exactly those of the bedrock, the pebbles and the fingers.

Everything else is only tested, including that covering a vent wakes another, that pebbles sink, that grains sort themselves, and what the page shows. Waking takes enough water: if the flow is low, or several vents are open already, those may just boil harder.

## Liberties that it takes

- Only the cut is simulated. Each crater behind it is drawn by turning the cut's own surface about the vent. The light and the eelgrass are decoration.
- Every grain fills one cell, whatever its size. The eddies and spurts that toss the grains are added to the steady flow that the rules speak of, in proportion to it.
- A finger blocks the water, and also packs down the sand beneath it. Otherwise the water would just slip round it.

## The code

All of it is in site/src.

| Where | What |
|-|-|
| rules/ | The bed, its patches and the flow, with the claims that the rules rest on |
| world/ | The simulation: the water's route, the grains' motion, the pebbles and the fingers |
| picture/ | The sand, the floor and the bedrock, painted as pixels |
| engine.stet | The way in to those three, which run as Wasm |
| canvas/ | What's drawn with the canvas's own pen |
| The rest | The page: its state, its frame loop and its views |

The page uses Stet's look and icons. It leaves out widgets/shortcuts, whose commands run once for a press, because its keys aim and hold. It leaves out tooltips because every control has words on it.
