@import "stet/look";
@palette { color: #e8b25a; gray: cool }

:root {
  --font-size: 14px;
  --font-heading: "Iowan Old Style", "Palatino Linotype", Palatino, Georgia, "DejaVu Serif", serif;
  --radius: 6px;
  --sidebar: 17rem;
  --night: #080c18;
  --panel: #0c1120;
  --veil: color-mix(in srgb, var(--panel) 69%, transparent);
  --raised: #1b243e;
  --rule: #222b44;
  --gold: #f3c271;
  --brass: #8a6d3a;
  --cream: #efe6d0;
  --dim: #93a0bd;
  --bright: #fff;
  --ink: #000;
}

/* The look's own grays are tinted to match the night. */
main {
  --background: var(--panel);
  --card: var(--panel);
  --popover: #151d33;
  --muted: var(--raised);
  --secondary: var(--raised);
  --accent: #253052;
  --border: var(--rule);
}

html, body { margin: 0; height: 100%; background: var(--night); }
main { height: 100dvh; display: grid; grid-template-columns: var(--sidebar) minmax(0, 1fr); grid-template-rows: minmax(0, 1fr) auto; color: var(--cream); }
canvas { position: absolute; inset: 0; width: 100%; height: 100%; }

/* The sidebar */
aside {
  grid-row: 1 / -1;
  display: flex;
  flex-direction: column;
  gap: 0.9rem;
  padding: 1rem;
  overflow-y: auto;
  background: var(--panel);
  border-right: 1px solid var(--rule);
}
aside > * { flex: none; }
aside p, aside dl, aside ul { margin: 0; }
.masthead { display: flex; align-items: center; }
h1 { flex: 1; margin: 0; white-space: nowrap; font: italic 1.4rem/1.1 var(--font-heading); color: var(--gold); }
small { color: var(--dim); }

.timepiece { display: flex; align-items: center; justify-content: space-between; }
.timepiece p { display: grid; line-height: 1.2; }
.timepiece strong { font: 1.2rem var(--font-heading); font-variant-numeric: tabular-nums; white-space: nowrap; }

.tally .delivered { --tone: var(--gold); }
.tally .aboard { --tone: #f4f1ff; }
.tally, .tally .waiting { --tone: #46649f; }
.tally .bar { display: flex; height: 6px; border-radius: 3px; overflow: hidden; background: var(--tone); }
.tally .bar span { background: var(--tone); }
.tally dl { display: grid; grid-template-columns: repeat(3, 1fr); gap: 0; margin-top: 0.5rem; }
.tally dt { font-size: 0.75rem; color: var(--dim); }
.tally dt::before { content: "● "; color: var(--tone); }
.tally dd { margin: 0; font-variant-numeric: tabular-nums; }

.trains { display: grid; gap: 2px; padding: 0; list-style: none; }
.trains li { margin: 0; }
.trains button {
  position: relative;
  display: grid;
  grid-template-columns: 1fr auto;
  gap: 0 0.3rem;
  width: 100%;
  padding: 0.3rem 0.6rem;
  border-left: 3px solid;
  border-radius: 0 var(--radius) var(--radius) 0;
  text-align: left;
  line-height: 1.3;
}
.trains button:hover { background: #131a2e; }
.trains button[aria-pressed=true] { background: var(--raised); }
.trains b { font: 0.95rem/1.3 var(--font-heading); }
.trains .number { color: var(--cream); }
.trains small { grid-column: 1 / -1; font-size: 0.75rem; }
.missed { color: #ff9d7a; }
.left-behind, .unloading { color: var(--gold); }

.letter {
  display: grid;
  gap: 0.25rem;
  padding: 0.5rem 0.6rem;
  border: 1px solid var(--brass);
  border-radius: var(--radius);
  font-size: 0.78rem;
  background: color-mix(in srgb, var(--gold) 5.9%, transparent);
}
.letter header { display: flex; align-items: center; justify-content: space-between; }
.letter h2 { font-size: 0.95rem; color: var(--gold); }
.letter ol { height: 8.4em; display: flex; flex-direction: column; justify-content: end; margin: 0; padding: 0; overflow: hidden; }
.letter li { display: grid; grid-template-columns: 3.6rem 1fr; align-items: baseline; margin: 0; line-height: 1.4; color: var(--dim); }
.letter li:last-child { color: var(--cream); }
.letter small { font-size: 0.68rem; }

.route { display: grid; gap: 0.35rem; padding-top: 0.6rem; border-top: 1px solid var(--rule); }
.route header, .staffing, .stops li { display: flex; align-items: center; gap: 0.3rem; margin: 0; }
.route header > :first-child, .staffing > :first-child, .stops li > :first-child { flex: 1; }
h2 { margin: 0; font: 1.05rem/1.3 var(--font-heading); }
.stops { display: grid; gap: 2px; margin: 0; padding: 0; }
button.toggle {
  padding: 0.1rem 0.5rem;
  border: 1px dashed #4a5678;
  border-radius: 1rem;
  font-size: 0.75rem;
  color: var(--dim);
}
button.toggle[aria-pressed=true] { border: 1px solid var(--brass); color: var(--gold); background: color-mix(in srgb, var(--gold) 10.2%, transparent); }
button.unload[aria-pressed=true] { border-color: var(--gold); color: var(--night); background: var(--gold); }
button.remove { display: grid; padding: 0.25rem; color: var(--dim); }
button.toggle:hover, button.remove:hover { color: var(--bright); }

/* The map */
.map { position: relative; overflow: clip; }
.ground { position: absolute; inset: 0; touch-action: none; cursor: grab; }
.ground.on-town { cursor: crosshair; }
.map canvas:focus-visible { outline: 2px solid var(--gold); outline-offset: -2px; }
.no-gpu { position: absolute; inset: 40% 1rem auto; text-align: center; }
.town-name {
  position: absolute;
  translate: -50% 0;
  font: 11.5px/1.2 var(--font-heading);
  letter-spacing: 0.04em;
  color: #b9c4dc;
  text-shadow: 0 0 3px var(--ink), 0 1px 2px var(--ink);
  white-space: nowrap;
  cursor: inherit;
}
.town-name:hover { color: var(--bright); }
.town-name.city { font-size: 12px; text-transform: uppercase; letter-spacing: 0.12em; color: #e4e9f5; }
.hint {
  position: absolute;
  inset: 0.3rem auto auto 0.3rem;
  max-width: 16.5rem;
  margin: 0;
  font: italic 0.8rem/1.35 var(--font-heading);
  padding: 0.15rem 0.5rem;
  border-radius: var(--radius);
  background: var(--veil);
  pointer-events: none;
}
.map-card {
  position: absolute;
  display: grid;
  gap: 0.3rem;
  width: 15.5rem;
  padding: 0.6rem 0.75rem;
  border: 1px solid var(--rule);
  border-radius: var(--radius);
  font-size: 0.8rem;
  background: color-mix(in srgb, var(--panel) 90.2%, transparent);
}
.map-card p { margin: 0; }
.map-card header { display: flex; align-items: center; justify-content: space-between; }
.town-card { inset: 0.5rem 0.5rem auto auto; max-height: calc(100% - 1rem); overflow-y: auto; }
.town-card.left { inset: 0.5rem auto auto 0.5rem; }
.backlogs { margin: 0; padding: 0 0 0 0.5rem; border-left: 2px dashed var(--rule); list-style: none; line-height: 1.35; }
.backlogs li { margin: 0; }
.promise { color: #9fe3b8; }
.morning {
  inset: auto auto 0.3rem 50%;
  translate: -50% 0;
  display: flex;
  flex-wrap: wrap;
  align-items: center;
  justify-content: center;
  gap: 0.2rem 0.8rem;
  width: max-content;
  max-width: 96%;
  padding-block: 0.3rem;
  animation: rise 1s;
}
.morning h2 { font-size: 1.3rem; font-style: italic; color: var(--gold); }
.totals { display: flex; flex-wrap: wrap; justify-content: space-between; gap: 0.2rem 0.7rem; margin: 0; }
.totals dt { font-size: 0.75rem; color: var(--dim); white-space: nowrap; }
.totals dd { margin: 0; font-variant-numeric: tabular-nums; }
@keyframes rise { from { opacity: 0; translate: -50% 1rem; } }

/* Sheets */
dialog { background: var(--popover); color: var(--cream); }
dialog header { display: flex; align-items: center; justify-content: space-between; }
dialog h2 { font-size: 1.25rem; color: var(--gold); }
dialog.help { width: min(34rem, 94vw); max-width: none; }
.standings { display: grid; grid-template-columns: auto 1fr; gap: 0.3rem 0.8rem; }
.standings dt { color: var(--gold); }
.standings dd { margin: 0; }
dialog.ledger { width: min(46rem, 94vw); max-width: none; }
.ledger .totals dd { font: 1.2rem var(--font-heading); }
.ledger section { margin-top: 1rem; }
dialog h3 { margin: 0; font: 1.05rem/1.3 var(--font-heading); }

/* A data table's own widths would push the last columns out of view. */
.ledger table { table-layout: auto !important; min-width: 0 !important; }
.ledger :is(th, td) { height: auto; padding-block: 0.25rem; }
.ledger th, .ledger th * { white-space: normal; }

/* The cutaway */
.cutaway { position: relative; height: min(35dvh, 22vw); overflow: hidden; }
.hole-label {
  position: absolute;
  display: grid;
  justify-items: center;
  translate: -50% 0;
  width: 9.6em;
  pointer-events: none;
}
.hole-label b {
  display: block;
  font: 600 1.6em/1.55 var(--font-heading);
  letter-spacing: -0.03em;
  text-align: center;
  white-space: nowrap;
  color: #22150a;
}
.hole-label .plate { width: 100%; border-radius: 2px; background: currentColor; animation: relabel 0.9s; }
.hole-label span { margin-top: 0.3em; font-size: 1.5em; line-height: 1.2; color: var(--cream); }
.hole-label span:not(:empty) { padding: 0 0.35em; border-radius: 1em; background: #170c05cc; }
@keyframes relabel { from { box-shadow: 0 0 14px 5px var(--bright); scale: 1.25; } }
.caption {
  position: absolute;
  inset: 0.2rem auto auto 0.4rem;
  margin: 0;
  padding: 0 0.5rem;
  border-radius: 0.6rem;
  font-size: clamp(0.7rem, 1.2vw, 0.8rem);
  line-height: 1.25;
  background: var(--veil);
}

/* In a large window, the hint makes way for a card that opens at the left. */
@media (width > 760px) and (height > 500px) {
  .map:has(.town-card.left) .hint { inset: 0.3rem 0.3rem auto auto; }
}

/* A phone, whichever way up. The map takes every swipe, so it never fills the window, and it's too
   small to have anything laid over it. */
@media (width <= 760px), (height <= 500px) {
  main {
    /* --pictures is their width. The cutaway has room above its labels for three lines of caption. */
    --carriage: max(0.46 * var(--pictures), 0.37 * var(--pictures) + 3rem);
    height: auto;
    /* A card that opens mustn't scroll the map away. */
    overflow-anchor: none;
  }
  /* The hint has a strip of its own, whose height doesn't change with its words during a drag. */
  .map { padding-top: 2.2rem; overflow: visible; }
  .hint { top: 0; max-width: calc(100% - 0.6rem); font-size: 0.7rem; }
  .ground { position: relative; overflow: clip; }
  .town-name, .town-name.city { font-size: 8px; letter-spacing: 0; }
  .morning { padding-inline: 0.3rem; column-gap: 0.4rem; font-size: 0.72rem; }
  dialog.ledger { width: 98vw; padding-inline: 0.5rem; }
  .totals { column-gap: 0.3rem; }
  .totals dt { font-size: 0.72rem; }
  /* There's little room between the notice's labels, so each has a cell, ruled off from the next. */
  .morning .totals { flex: 100%; flex-wrap: nowrap; gap: 0; }
  .morning .totals div { flex: auto; display: grid; justify-items: center; }
  .morning .totals div + div { border-left: 1px solid var(--dim); }
  .morning .totals dt { font-size: min(0.72rem, 0.03 * var(--pictures)); }
  .ledger .totals dd { font-size: 1rem; }
  .ledger table, .ledger th, .ledger th * { font-size: 0.72rem; }
  .ledger :is(th, td) { padding-inline: 0.15rem; }
  .ledger th { vertical-align: bottom; }
  .ledger th button { flex-direction: column-reverse; gap: 0; height: auto; margin: 0; padding: 0; text-align: inherit; }
  .cutaway { height: var(--carriage); }
}

/* Upright, it has the pictures first, and scrolls down to the controls. */
@media (width <= 760px) and (height > 500px), (width <= 560px) {
  main { --pictures: 100vw; grid-template-columns: minmax(0, 1fr); grid-template-rows: auto; }
  aside { grid-row: 3; border-right: none; overflow: visible; }
  .ground { height: min(64vw, 100dvh - 9rem); }
  /* A town's card goes below the map, where it hides none of its threads. */
  .town-card, .town-card.left { position: static; width: auto; max-height: none; border-radius: 0; }
  /* The morning's notice would hide half of the map, so it lies over the foot of the cutaway. */
  .morning { bottom: calc(0.2rem - var(--carriage)); z-index: 1; }
  .trains { grid-template-columns: repeat(auto-fit, minmax(max(10rem, 45%), 1fr)); }
}

/* Sideways, the controls stay at the side, and the pictures scroll from the map to the carriage. */
@media (width > 560px) and (height <= 500px) {
  main { --pictures: calc(100vw - var(--sidebar)); grid-template-rows: auto auto; }
  aside { position: sticky; top: 0; height: 100dvh; padding: 0.6rem; }
  /* That leaves room for the morning's notice, or for enough of the carriage to swipe. */
  .ground { height: calc(100dvh - 8.5rem); }
  .town-name, .town-name.city { font-size: clamp(8px, 2.5dvh, 1.2vw); }
  /* A town's card lies over the controls until it's closed. */
  .town-card, .town-card.left {
    position: fixed;
    inset: 0 auto 0 0;
    align-content: start;
    width: var(--sidebar);
    max-height: none;
    border-radius: 0;
    background: var(--panel);
    overscroll-behavior: contain;
  }
  .morning { position: relative; bottom: 0; width: 100%; max-width: none; border-radius: 0; }
  .cutaway { max-height: 85dvh; }
}
