@import "stet/look";

@palette { color: #17696b; gray: warm }

:root {
  --font-size: 14px;
  --font-heading: "Iowan Old Style", "Palatino Linotype", Palatino, Georgia, "Liberation Serif", serif;
  --radius: 8px;

  --desk: light-dark(#efe8da, #171512);
  --panel: light-dark(#fffdf8, #211f1b);
  --paper: light-dark(#fbf5e6, #1b1d1d);
  --ink: light-dark(#2b2620, #f0e9db);
  --faint-ink: light-dark(#716653, #a39a89);
  --fine-rule: light-dark(#ece2ca, #242828);
  --bold-rule: light-dark(#dbcca8, #343a3a);
  --twos: light-dark(#14787a, #55c4c0);
  --ones: light-dark(#ab6408, #eaa944);
  --flag: light-dark(#c5203b, #ff7b8c);
  --grip: light-dark(#3d50c4, #9aa8ff);
  --highlight: color-mix(in srgb, var(--grip) 8%, transparent);
  --strong-highlight: color-mix(in srgb, var(--grip) 18%, transparent);
}

body { background: var(--desk) }

@media screen {
  .app { display: grid; grid-template: auto auto minmax(0, 1fr) / minmax(0, 1fr); height: 100dvh }
  main > [role="tabpanel"] { height: 100%; margin: 0; padding: 0 }
}

.bar {
  display: flex;
  flex-wrap: wrap;
  align-items: center;
  gap: 0.4rem 1.25rem;
  padding: 0.5rem 1rem;
  background: var(--panel);
  border-bottom: 1px solid var(--border);

  h1 { display: flex; align-items: center; gap: 0.5rem; margin: 0; font-size: 1.3rem }
  h1 svg { color: var(--twos) }
  .row { --gap: 0.25rem }
  [role="tablist"] { margin: 0; border: 0; box-shadow: none }
}

.desk {
  display: grid;
  grid-template:
    "settings inspector" auto
    "stage inspector" minmax(15rem, 1fr)
    "timing inspector" auto
    / minmax(0, 1fr) 22rem;
  height: 100%;

  .stage { grid-area: stage }
}

.inspector {
  grid-area: inspector;
  overflow-y: auto;
  background: var(--panel);
  border-left: 1px solid var(--border);

  section { display: grid; gap: 0.55rem; padding: 0.75rem 1rem; border-bottom: 1px solid var(--border) }
  header { display: flex; align-items: baseline; justify-content: space-between; gap: 0.5rem }
  h2 { margin: 0; font-size: 1.15rem; letter-spacing: 0 }
  p { margin: 0 }
  .row { --gap: 0.4rem }
}

.fields { display: grid; grid-template-columns: repeat(3, minmax(0, 1fr)); gap: 0.5rem }
.fields label { gap: 0.15rem; color: var(--faint-ink); font-size: 0.9rem }
.fields input { min-width: 0; width: 100%; color: var(--ink) }
.hint { color: var(--faint-ink); font-size: 0.9rem }

.timing { grid-area: timing; padding: 0.5rem 1rem; background: var(--panel); border-top: 1px solid var(--border) }

/* Its height is fixed, so that figures which change during a drag can't resize the stage. */
.timing > header { display: grid; grid-template: 2.6rem / auto minmax(0, 1fr); align-items: center }

.summary {
  display: flex;
  flex-wrap: wrap;
  justify-content: end;
  gap: 0 1.25rem;
  margin: 0;
  line-height: 1.25;
  font-variant-numeric: tabular-nums;

  div { display: flex; align-items: baseline; gap: 0.4rem }
  .holds { order: -1; white-space: nowrap }
  dt { color: var(--faint-ink); font-weight: 400 }
  dd { margin: 0; font-weight: 600 }
}

.summary-room { position: relative }
.yardstick { position: absolute; inset: 0 0 auto auto; visibility: hidden; white-space: nowrap }
.yardstick ::before { content: attr(data-words); padding-left: 0.2rem; font-weight: 600; font-variant-numeric: tabular-nums }

.graph-paper {
  rect { fill: var(--paper) }
  .fine { stroke: var(--fine-rule) }
  .bold { stroke: var(--bold-rule) }
  text { fill: var(--faint-ink) }
  .across { text-anchor: middle }
  .up { dominant-baseline: central }
}

.arc { fill: none; stroke: var(--faint-ink); pointer-events: none }

/* Chromium rings an SVG that gets the focus from a mouse too. */
svg:focus:not(:focus-visible) { outline: none }

.knob { cursor: grab; outline: none; touch-action: none }
.knob:active { cursor: grabbing }
.knob .reach { fill: transparent }
.knob:hover .reach { fill: var(--strong-highlight) }
.knob:focus-visible .reach { stroke: var(--grip); stroke-width: 2; stroke-dasharray: 3 2 }
.bead { fill: var(--grip); stroke: var(--panel); stroke-width: 1.5 }
.tether { stroke: var(--grip); stroke-dasharray: 3 3; pointer-events: none }

/* In a narrow window everything goes in one column, which scrolls. */
@media screen and (max-width: 60rem) {
  .app { display: block; height: auto }
  .bar { gap: 0 0.5rem }
  .bar .row { --gap: 0 }
  .bar h1 { flex: 1 1 auto; order: -2 }
  .bar [role="tablist"] { order: -1 }
  .desk { grid-template: "stage" max(19rem, 48dvh) "timing" "settings" "inspector" / minmax(0, 1fr) }
  .inspector { display: grid; grid-template-columns: repeat(auto-fit, minmax(20rem, 1fr)); align-items: start; border: 0 }
  .timing > header { display: block }
  .summary { justify-content: start; margin-top: 0.4rem; min-height: 2.6rem }
  .summary .holds, .yardstick { white-space: normal }
}

/* Whichever tab is open, only the chart is printed, on the paper that it was laid out for. */
@media print {
  body { background: none }
  .bar, .notices, .desk, dialog { display: none }
  main > [role="tabpanel"] { margin: 0; padding: 0 }
}

@page { margin: 10mm }
@page a4 { size: A4 landscape }
@page a4-tall { size: A4 portrait }
@page a3 { size: A3 landscape }
@page a3-tall { size: A3 portrait }
@page letter { size: letter landscape }
@page letter-tall { size: letter portrait }

body:has(.paper-a4) { page: a4 }
body:has(.paper-a4_tall) { page: a4-tall }
body:has(.paper-a3) { page: a3 }
body:has(.paper-a3_tall) { page: a3-tall }
body:has(.paper-letter) { page: letter }
body:has(.paper-letter_tall) { page: letter-tall }
