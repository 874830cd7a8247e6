@import "stet/look";

@palette { color: #f2c94c; gray: cool }

:root {
  --radius: 0.75rem;
  --font-size: 14px;
  --font-heading: "Iowan Old Style", Palatino, Georgia, serif;
  --glass: rgb(12 32 38 / 80%);
  --gold: #f7d774;
  --moonlit: #7f9df0;
  --faint: #c0d3d2;
}

/*
 * Each panel is fixed to the window, and keeps clear of the others by these distances. They include
 * a small gap, and have to change if the panel that they name changes its height.
 */
:root {
  --edge: 0.75rem;
  --almanac-width: 19.5rem;

  /* From the top. The last two are for a low window with a card, where room is tight. */
  --below-almanac: 10.25rem;
  --below-folded-almanac: 3.75rem;
  --below-short-almanac: 7.75rem;
  --below-date: 3.5rem;

  /* From the bottom. Each row of the toolbar takes 3rem. */
  --toolbar-rows: 1;
  --above-toolbar: calc(1.5rem + var(--toolbar-rows) * 3rem);
  --hint-bottom: calc(var(--above-toolbar) + 0.25rem);
}

/* The height that the timeline takes from the card. On a past day, it has a line of warning too. */
.portrait { --timeline-room: 0rem; }
.timeline ~ .portrait { --timeline-room: 3rem; }
.timeline:has(small) ~ .portrait { --timeline-room: 4rem; }

html, body { height: 100%; margin: 0; overflow: hidden; background: #2f5d3a; }
main > canvas {
  position: fixed;
  inset: 0;
  width: 100%;
  height: 100%;
  touch-action: none;
  cursor: crosshair;
}

.panel {
  position: fixed;
  margin: 0;
  padding: 0.7rem 0.9rem;
  border-radius: var(--radius);
  color: #f6f4e8;
  background: var(--glass);
  box-shadow: 0 2px 12px rgb(0 0 0 / 20%);
}
.panel :is(h1, h2, p, ul) { margin: 0; }
.panel :is(h1, h2) { font-size: 1.15rem; font-weight: 500; }
.panel[role="alert"] { top: 50%; left: 50%; translate: -50% -50%; }
.ousted { display: grid; gap: 0.6rem; width: min(20rem, 90vw); }
.panel.unsaved {
  top: var(--below-almanac);
  left: var(--edge);
  translate: none;
  width: var(--almanac-width);
  max-width: calc(100vw - 2 * var(--edge));
  background: rgb(112 38 28 / 92%);
  font-size: 0.85rem;
  pointer-events: none;
}
.folded ~ .panel.unsaved { top: var(--below-folded-almanac); }

/* The almanac lets the pointer through, so that the ground under it can be sown. */
.almanac {
  top: var(--edge);
  left: var(--edge);
  display: grid;
  gap: 0.4rem;
  width: var(--almanac-width);
  pointer-events: none;
  font-variant-numeric: tabular-nums;
}
.almanac button { position: absolute; top: 0.4rem; right: 0.4rem; pointer-events: auto; }
.almanac.folded {
  display: flex;
  align-items: center;
  width: auto;
  padding: 0.1rem 0.2rem 0.1rem 0.7rem;
}
.folded button { position: static; }
@media (width <= 44rem) {
  .almanac:not(.folded) { right: var(--edge); width: auto; }
}
.today { display: flex; align-items: center; gap: 0.4rem; font-size: 0.8rem; }
.day-bar {
  position: relative;
  height: 3px;
  border-radius: 2px;
  background: linear-gradient(90deg, var(--gold) 31%, var(--moonlit) 35%);
}
.day-bar span {
  position: absolute;
  top: -3px;
  width: 9px;
  height: 9px;
  border-radius: 50%;
  background: white;
  translate: -50%;
}
.tallies {
  display: flex;
  justify-content: space-between;
  padding: 0;
  list-style: none;
  font-size: 0.72rem;
  line-height: 1.3;
  color: var(--faint);
}
.tallies b { display: block; font-size: 1rem; font-weight: 600; color: white; }
.ledger { font-size: 0.68rem; color: var(--faint); }

.toolbar {
  bottom: var(--edge);
  left: 50%;
  translate: -50%;
  display: flex;
  align-items: center;
  gap: 0.15rem;
  padding: 0.3rem;
}

/* On a phone the toolbar takes two rows, so that each button is still large enough for a finger. */
@media (width <= 38rem) {
  :root { --toolbar-rows: 2; }
  .toolbar { flex-wrap: wrap; justify-content: center; width: 18.75rem; }
}

/* It keeps one width, so that the other buttons stay put as it's switched. */
.brush { width: 5.75rem; padding-inline: 0; }
.brush.silting { color: white; background: #8a5a2e; }
.hint {
  bottom: var(--hint-bottom);
  left: 50%;
  translate: -50%;
  width: max-content;
  max-width: 90vw;
  padding-block: 0.4rem;
  color: var(--gold);
  text-align: center;
  pointer-events: none;
}

/* This hint stays for as long as the brush silts, so it makes way for news. */
main:has(.toast) .hint.silting { display: none; }

.timeline {
  bottom: var(--above-toolbar);
  left: 50%;
  translate: -50%;
  display: grid;
  grid-template-columns: 4.2rem 1fr;
  align-items: center;
  width: min(26rem, 90vw);
  padding-block: 0.4rem;
}
.timeline small { grid-column: 1 / -1; color: var(--gold); font-size: 0.75rem; line-height: 1rem; }

dialog p { color: inherit; }

.atlas { width: min(38rem, 100vw - 1.5rem); max-width: none; }
.atlas > header { display: flex; justify-content: space-between; align-items: baseline; }
.atlas ul {
  display: grid;
  grid-template-columns: minmax(0, 1fr);
  gap: 0.75rem;
  padding: 0;
  list-style: none;
  outline: none;
}
.atlas li { display: flex; flex-wrap: wrap; align-items: center; gap: 0.25rem; }
.plate { display: flex; flex: 1 1 18rem; justify-content: start; gap: 0.75rem; text-align: start; }
.plate:disabled { opacity: 1; }
.plate canvas { flex: none; width: min(10rem, 30vw); border-radius: 0.4rem; background: #252527; }
.plate > span { display: grid; justify-items: start; gap: 0.15rem; overflow-wrap: anywhere; }
.plate-tools { display: flex; margin-inline-start: auto; }
.atlas form { display: flex; width: 100%; gap: 0.5rem; }
.atlas form input { flex: 1; min-width: 0; }
.atlas small { color: var(--faint); font-size: 0.8rem; }

.toasts { --toasts-inset: auto var(--edge) var(--above-toolbar) auto; }
.toast { border: 0; background: var(--glass); }

.portrait { display: grid; }
.portrait header { display: flex; justify-content: space-between; align-items: center; }
.portrait small { color: var(--faint); }
.gauge {
  display: grid;
  grid-template-columns: 4.6rem 1fr 3.2rem;
  align-items: center;
  font-size: 0.75rem;
}
.gauge div { height: 6px; border-radius: 3px; background-color: rgb(255 255 255 / 12%); }
.gauge b { text-align: end; font-weight: 500; font-variant-numeric: tabular-nums; }

/*
 * The camera keeps a followed hippo in the middle, so its card has to keep out of there. Each
 * window has just one of four layouts.
 *
 *   Layout   Height        Width         The card                       The almanac
 *   Roomy    over 44rem    over 44rem    full, at the top right         full
 *   Upright  over 44rem    up to 44rem   short, along the bottom        full
 *   Beside   up to 44rem   over 38rem    short, beside the almanac      short
 *   Stacked  up to 44rem   up to 38rem   short, underneath the almanac  short
 */

/* Roomy */
@media (height > 44rem) and (width > 44rem) {
  .portrait { top: var(--edge); right: var(--edge); gap: 0.25rem; width: 16rem; }
}

/* Upright. The card takes the hint's place, or goes above the timeline. */
@media (height > 44rem) and (width <= 44rem) {
  .portrait { inset: auto var(--edge) calc(var(--hint-bottom) + var(--timeline-room)); }
}

/* Beside. The almanac doesn't stretch, and the card has what's left, less a gap between the two. */
@media (height <= 44rem) and (width > 38rem) {
  main:has(.portrait) .almanac:not(.folded) { width: var(--almanac-width); }
  .portrait {
    top: var(--edge);
    right: var(--edge);
    width: min(var(--almanac-width), 100vw - var(--almanac-width) - 2 * var(--edge) - 0.5rem);
  }
}

/* Stacked. The date and a warning together need as much room as the short almanac. */
@media (height <= 44rem) and (width <= 38rem) {
  .portrait { inset: var(--below-short-almanac) var(--edge) auto; }
  main:not(:has(.unsaved)) .folded ~ .portrait { top: var(--below-date); }
  .portrait ~ .panel.unsaved { width: 100vw; }
}

/* The short card, for every layout but Roomy. */
@media (height <= 44rem), (width <= 44rem) {
  .portrait { grid-template-columns: auto 1fr; gap: 0 0.5rem; padding-block: 0.4rem; }
  .portrait header, .gauge { grid-column: 1 / -1; }
  .portrait header { height: 1.5rem; }
  .portrait :is(p, small) { grid-row: 2; font-size: 0.75rem; line-height: 1.2; }
  .portrait small { text-align: end; }
}

/* The short almanac, for Beside and Stacked. It has no title. A warning replaces its figures. */
@media (height <= 44rem) {
  main:has(.portrait) .almanac:not(.folded) { gap: 0.3rem; padding-block: 0.5rem; }
  main:has(.portrait) .almanac h1 { position: absolute; opacity: 0; }
  main:has(.portrait) .almanac button { top: 0; }
  main:has(.portrait):has(.unsaved) :is(.day-bar, .tallies, .ledger) { display: none; }
  main .portrait ~ .panel.unsaved {
    top: var(--below-date);
    padding-block: 0.3rem;
    font-size: 0.75rem;
    line-height: 1.2;
  }
}
