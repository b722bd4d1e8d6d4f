@import "stet/look";

@palette { color: #f2b84b; gray: cool }

:root {
  --font-heading: "Iowan Old Style", "Palatino Linotype", Palatino, Georgia, serif;
  --radius: 10px;
  --deep: #06202e;
  --panel: #0b2e40;
  --edge: #1b4a5f;
  --soft: #a3c3d1;
  --gold: #ffc94d;
  --good: #74dcb4;
  --want: #ff9d7a;
}

/* The look's own surfaces take the color of the water. */
.dark {
  --background: var(--deep);
  --card: var(--panel);
  --popover: var(--panel);
  --muted: var(--panel);
  --secondary: var(--edge);
  --accent: var(--edge);
  --border: var(--edge);
  --muted-foreground: var(--soft);
}

html, body { background: var(--deep) }
/* A scroll bar that came and went with the panel's length would move the tank. */
html:not(:has(dialog[open])) { overflow-y: scroll }
html:has(dialog[open]) { scrollbar-gutter: stable }

main {
  display: grid;
  grid-template-columns: minmax(0, 1fr) 19rem;
  grid-template-rows: auto 1fr;
  gap: 0.75rem 1rem;
  /* The tank is as large as it can be while its controls stay in the window. */
  max-width: max(60rem, (100dvh - 12.75rem) * 1000 / 640 + 22rem);
  margin: 0 auto;
  padding: 0.75rem 1rem;
  background: none;
}

/* The figures never wrap, since a header that grew would move the tank under a resting hand. */
main > header { grid-column: 1 / -1; display: flex; align-items: center; gap: 0.25rem 1.5rem }
main > header > .row, h1 { flex: none }
h1 { margin: 0; font-size: 1.65rem; font-weight: 500 }

canvas { display: block; border-radius: 14px; box-shadow: 0 0 0 1px var(--edge); user-select: none; width: 100%; aspect-ratio: 1000 / 640; background: #0a4468; touch-action: none }
/* A finger in the tank can't scroll the page, so the tank never fills the window's height. */
canvas { max-width: max(320px, (100svh - 3.5rem) * 1000 / 640); margin-inline: auto }
canvas.reaching { cursor: none }

.tally { display: flex; gap: 0 1.25rem; min-width: 0; margin: 0; padding: 0; list-style: none; color: var(--soft) }
.tally li { margin: 0; overflow: hidden; text-overflow: ellipsis; white-space: nowrap }
.tally b { color: var(--foreground); font-size: 1.1rem; font-variant-numeric: tabular-nums }

.toolbar { container-type: inline-size; display: flex; flex-wrap: wrap; justify-content: space-between; gap: 0.5rem 0.75rem; margin-top: 0.6rem }
.toolbar fieldset { display: flex; flex-flow: row wrap; gap: 0.4rem; min-width: 0; margin: 0; padding: 0; border: 0 }
.toolbar legend { margin: 0 0 0.2rem; padding: 0; color: var(--soft); font-size: 0.8rem; font-weight: 400 }
.segmented { align-items: center; background: var(--panel) }
.segmented button { padding-inline: 0.6rem; color: var(--soft) }
/* Closing up keeps the controls on one row in a smaller window. */
@container (width < 56rem) { .segmented button { padding-inline: 0.4rem } }
.segmented button[aria-pressed="true"] { background: #d9eef2; color: var(--deep) }
.dial { flex: none; width: 1.5rem; height: 1.5rem; padding: 0; fill: none; stroke: var(--gold); stroke-width: 2.5; stroke-linecap: round; stroke-linejoin: round }

aside { display: flex; flex-direction: column; gap: 0.65rem; font-size: 0.875rem }
aside section { margin: 0; padding: 0.7rem 0.9rem; border-radius: 14px; background: var(--panel) }
aside h2 { margin: 0 0 0.3rem; font-size: 1.15rem; font-weight: 500 }
aside p { margin: 0; color: var(--soft) }
aside > button { flex: none; min-height: 2.6rem }
.tonight p { color: var(--foreground) }
.legend { display: flex; flex-wrap: wrap; gap: 0.1rem 0.7rem; margin: 0.4rem 0 0; padding: 0; list-style: none; color: var(--soft) }
.legend li { display: flex; align-items: center; gap: 0.2rem; margin: 0 }
.legend svg { flex: none; width: 1.4rem; height: 1.4rem }
.diary ul { margin: 0; padding: 0; list-style: none; color: var(--soft) }
.diary li { margin: 0.15rem 0 }

/* The hint is under the tank, since a tag can be anywhere in it. */
.hint { display: grid; place-items: center; min-height: 2.25rem; margin: 0; padding: 0.3rem 0.6rem 0; font-size: 0.95rem; text-align: center }

.steps { display: flex; gap: 4px; margin-bottom: 0.5rem }
.steps span { flex: 1; height: 4px; border-radius: 2px; background: var(--edge) }
.steps .reached { background: var(--gold) }

.gauge { display: grid; grid-template-columns: 3.6rem 1fr 5.2rem; align-items: center; gap: 0.5rem; margin-top: 0.15rem }
.gauge b { font-weight: 500; font-variant-numeric: tabular-nums; text-align: end; white-space: nowrap }
.bar { height: 7px; border-radius: 4px; background: var(--edge) }
.bar div { height: 100%; border-radius: 4px; background: var(--gold); transition: width 0.3s }
.full .bar div { background: var(--good) }

.resident > header, dialog > header { display: flex; align-items: baseline; justify-content: space-between; gap: 1rem }
.resident p b { color: var(--good); font-weight: 600 }
.resident p b.unhappy { color: var(--want) }
.resident .plan { margin-top: 0.4rem; color: var(--foreground) }
.roll-call { width: min(46rem, 100vw - 1.5rem); max-width: none }

.guide { width: min(46rem, 100vw - 1.5rem); max-width: none }
.guide h3 { margin: 0.75rem 0 0.2rem; color: var(--gold); font-size: 1.05rem }
.guide p { margin: 0; color: var(--soft) }
.topics { display: grid; grid-template-columns: repeat(auto-fit, minmax(15rem, 1fr)); gap: 0 2rem }
.signs { display: flex; flex-wrap: wrap; gap: 0.3rem 2rem; margin: 0.4rem 0 0; padding: 0; list-style: none; color: var(--soft) }
.signs li { display: flex; align-items: center; gap: 0.5rem; margin: 0 }
.signs svg { flex: none; width: 1.5rem; height: 1.5rem }
.signs b { color: var(--foreground) }
.guide dl.shortcuts { columns: 15rem; column-gap: 2rem; display: block }
.guide dl.shortcuts > div { break-inside: avoid }
dialog h2 { font-family: var(--font-heading); font-size: 1.4rem; font-weight: 500 }

/* A long hint takes two lines here. */
@media (max-width: 70rem), (max-height: 44rem) {
  .hint { min-height: 3.2rem; font-size: 0.875rem }
  .toolbar { margin-top: 0 }
}

@media (max-width: 60rem) {
  main { grid-template-columns: minmax(0, 1fr); padding: 0.6rem }
  main > header { flex-wrap: wrap }
  aside { display: grid; grid-template-columns: repeat(auto-fit, minmax(16rem, 1fr)) }
  aside > button { grid-column: 1 / -1 }
  .tally { order: 1; width: 100%; gap: 0 0.9rem }
}

/* On a phone the tank runs from edge to edge. */
@media (max-width: 40rem) {
  main > header { column-gap: 0.5rem }
  h1 { font-size: 1.4rem }
  .tally { justify-content: space-between; gap: 0 0.3rem; font-size: min(0.85rem, 3.5vw) }
  .tally b { font-size: 1.3em }
  .glass { margin-inline: -0.6rem }
  canvas { border-radius: 0 }
  .toolbar fieldset, .segmented, .segmented button { flex-grow: 1 }
}
