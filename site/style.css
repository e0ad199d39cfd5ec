@import "stet/look";

@palette { color: #2aa39e }

:root {
  --font-heading: "Iowan Old Style", "Palatino Linotype", Palatino, Georgia, serif;
  --radius: 10px;
  --ink: #f4efe0;
  --faint-ink: #93adb2;
}

html, body, main { background: #0a171c }

/* The bed is as large as it can be while the gauges and the controls still fit under it. Leave room
   for a touch screen's controls, which are larger. A window that's too low for that scrolls. */
main {
  --bed-shape: 2;
  --under-bed: 7.5rem;
  --bed-width: calc(max(100dvh - var(--under-bed), 13.5rem) * var(--bed-shape));
  display: grid;
  grid-template-columns: minmax(0, 1fr);
  place-items: center;
  grid-template-rows: auto 1fr;
  min-height: 100dvh;
  color: var(--ink);
}

main.upright { --bed-shape: 1.2 }

b { color: var(--ink); font-weight: 600; font-variant-numeric: tabular-nums }

.spring {
  position: relative;
  width: min(100%, var(--bed-width));
  container-type: inline-size;
  user-select: none;
  -webkit-user-select: none;
}

hgroup {
  position: absolute;
  z-index: 1;
  inset: 2.4cqw 3cqw auto;
  pointer-events: none;
  text-shadow: 0 1px 12px rgb(4 36 48 / 0.7);
}

h1 { font: italic 400 clamp(1.5rem, 3.2cqw, 3.4rem) / 1.1 var(--font-heading); color: inherit }
hgroup p { margin-top: 0.5em; color: #cdf5ee; font-size: clamp(0.9rem, 1.35cqw, 1.35rem) }

canvas { display: block; width: 100%; cursor: pointer; touch-action: none }
canvas.over-pebble { cursor: grab }

/* The keyboard's aim and its instructions show only while the keyboard is on the canvas. */
.stage { position: relative; overflow: hidden }
.aim, #keys { position: absolute; display: none; pointer-events: none }
canvas:focus-visible { outline-offset: -3px }
canvas:focus-visible ~ :is(.aim, #keys) { display: block }

.aim {
  width: 1.75rem;
  height: 1.75rem;
  translate: -50% -50%;
  border: 3px solid white;
  border-radius: 50%;
  box-shadow: 0 0 0 2px #0a171c;
}

#keys { right: 1rem; bottom: 0.5rem; margin: 0; padding: 0.2rem 0.7rem; border-radius: 1rem; background: #0a171c }

.gauges, .grains { margin: 0; padding: 0; list-style: none; color: var(--faint-ink); font-size: 0.875rem }
.gauges { position: relative; height: 2.5rem }

.gauges li {
  position: absolute;
  top: 0.4rem;
  width: 7rem;
  min-width: max-content;
  margin: 0;
  padding: 0.2rem 0.5rem;
  translate: -50%;
  border: 1px solid color-mix(in srgb, currentColor 35%, transparent);
  border-radius: 1rem;
  text-align: center;
  transition: color 0.4s, background-color 0.4s;
}

/* The pressure fills a gauge from the left, behind its words. It's dark enough to read them on. */
.gauges [role=meter] { position: absolute; z-index: -1; inset: 0; overflow: hidden; border-radius: inherit }
.gauges [role=meter] div { height: 100%; background: #8f3410 }

/* A gauge has to be narrower than the 56 cells between the nearest cracks, which are 35% of the
   bed's height. So under a small bed, the share goes above the word. */
@container (max-width: 42rem) {
  .gauges li {
    top: 0.15rem;
    width: min(4.5rem, 34cqw / var(--bed-shape));
    padding: 0.1rem 0 0.15rem;
    border-radius: var(--radius);
    line-height: 1.1;
  }

  .gauges b { display: block }
}

.mood-waking { color: #f0cd85 }
.mood-boiling { color: #86efe0; background-color: #10393d }
.mood-covered, .mood-plugged { color: #f2a68c }
.gauges .charged { color: #ffdccd }

footer, .controls, .grains {
  display: flex;
  flex-wrap: wrap;
  align-items: center;
  justify-content: center;
  gap: 0.75rem 0.5rem;
}

footer { column-gap: 2.5rem; padding: 1.1rem 1rem }
.controls label { display: flex; align-items: center; gap: 0.6rem; margin: 0 0.9rem 0 0 }
.strength input { width: 8.5rem }
.pause { min-width: 6rem }

.grains { column-gap: 1.1rem }
.grains li { margin: 0 }

.grains li::before {
  content: "";
  display: inline-block;
  width: var(--size);
  height: var(--size);
  margin-right: 0.4rem;
  border-radius: 50%;
  background: var(--color);
  vertical-align: middle;
}

.grade-fine { --size: 6px; --color: #f7eed6 }
.grade-medium { --size: 8px; --color: #e6b566 }
.grade-coarse { --size: 10px; --color: #c9654a }
.grade-grit { --size: 12px; --color: #75639a }

/* The controls take two rows. */
@media (max-width: 55rem) {
  main { --under-bed: 10rem }
  .controls { max-width: 28rem }
}

/* An upright phone has little room for words over the water, and height to spare above it. */
@media (max-width: 36rem) and (max-aspect-ratio: 5 / 8) {
  main { grid-template-rows: none; align-content: center }
  hgroup { position: static; padding: 1rem 1rem 0.25rem; text-align: center }
  hgroup p { min-height: 2lh }
  .controls { row-gap: 1.1rem }
  .grains { display: grid; grid-template-columns: auto auto; gap: 0.4rem 2rem; margin-top: 0.75rem }
}

/* A sideways phone has no room under the bed, so the controls go beside it. In any squarer window,
   that would leave a bed of five cracks less than 60% of the height. */
@media (min-width: 35rem) and (max-height: 30rem) and (min-aspect-ratio: 8 / 5) {
  main {
    --under-bed: 3rem;
    grid-template: 100dvh / minmax(0, var(--bed-width)) 10rem;
    justify-content: space-evenly;
  }

  footer { align-self: safe center; padding: 0.5rem }
  .controls, .grains { flex-flow: column; align-items: stretch; width: 100% }
  .controls { row-gap: 0.5rem }
  .controls label { margin: 0 }
  .controls .strength { flex-wrap: wrap; row-gap: 0 }
  .grains { row-gap: 0 }
}
