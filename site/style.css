@import "stet/look";

@palette { color: #f2c94c; gray: cool }

:root {
  --radius: 0.75rem;
  --font-size: 14px;
  --font-heading: "Iowan Old Style", Palatino, Georgia, serif;
  --glass: rgb(12 32 38 / 80%);
  --gold: #f7d774;
  --moonlit: #7f9df0;
  --faint: #c0d3d2;
}

html, body { height: 100%; margin: 0; overflow: hidden; background: #2f5d3a; }
main > canvas {
  position: fixed;
  inset: 0;
  width: 100%;
  height: 100%;
  touch-action: none;
  cursor: crosshair;
}

.panel {
  position: fixed;
  margin: 0;
  padding: 0.7rem 0.9rem;
  border-radius: var(--radius);
  color: #f6f4e8;
  background: var(--glass);
  box-shadow: 0 2px 12px rgb(0 0 0 / 20%);
}
.panel :is(h1, h2, p, ul) { margin: 0; }
.panel :is(h1, h2) { font-size: 1.15rem; font-weight: 500; }
.panel[role="alert"] { top: 50%; left: 50%; translate: -50% -50%; }
.ousted { display: grid; gap: 0.6rem; width: min(20rem, 90vw); }
.panel.unsaved {
  top: 10.25rem;
  left: 0.75rem;
  translate: none;
  width: 19.5rem;
  max-width: calc(100vw - 1.5rem);
  background: rgb(112 38 28 / 92%);
  font-size: 0.85rem;
  pointer-events: none;
}
.folded ~ .panel.unsaved { top: 3.75rem; }

/* The almanac lets the pointer through, so that the ground under it can be sown. */
.almanac {
  top: 0.75rem;
  left: 0.75rem;
  display: grid;
  gap: 0.4rem;
  width: 19.5rem;
  pointer-events: none;
  font-variant-numeric: tabular-nums;
}
.almanac button { position: absolute; top: 0.4rem; right: 0.4rem; pointer-events: auto; }
.almanac.folded {
  display: flex;
  align-items: center;
  width: auto;
  padding: 0.1rem 0.2rem 0.1rem 0.7rem;
}
.folded button { position: static; }
.today { display: flex; align-items: center; gap: 0.4rem; font-size: 0.8rem; }
.day-bar {
  position: relative;
  height: 3px;
  border-radius: 2px;
  background: linear-gradient(90deg, var(--gold) 31%, var(--moonlit) 35%);
}
.day-bar span {
  position: absolute;
  top: -3px;
  width: 9px;
  height: 9px;
  border-radius: 50%;
  background: white;
  translate: -50%;
}
.tallies {
  display: flex;
  justify-content: space-between;
  padding: 0;
  list-style: none;
  font-size: 0.72rem;
  line-height: 1.3;
  color: var(--faint);
}
.tallies b { display: block; font-size: 1rem; font-weight: 600; color: white; }
.ledger { font-size: 0.68rem; color: var(--faint); }

.toolbar {
  bottom: 0.75rem;
  left: 50%;
  translate: -50%;
  display: flex;
  align-items: center;
  gap: 0.15rem;
  padding: 0.3rem;
}
/* It keeps one width, so that the other buttons stay put as it's switched. */
.brush { width: 5.75rem; padding-inline: 0; }
.brush.silting { color: white; background: #8a5a2e; }
.hint {
  bottom: 4.75rem;
  left: 50%;
  translate: -50%;
  width: max-content;
  max-width: 90vw;
  padding-block: 0.4rem;
  color: var(--gold);
  text-align: center;
  pointer-events: none;
}

/* This hint stays for as long as the brush silts, so it makes way for news. */
main:has(.toast) .hint.silting { display: none; }

.timeline {
  bottom: 4.5rem;
  left: 50%;
  translate: -50%;
  display: grid;
  grid-template-columns: 4.2rem 1fr;
  align-items: center;
  width: min(26rem, 90vw);
  padding-block: 0.4rem;
}
.timeline small { grid-column: 1 / -1; color: var(--gold); font-size: 0.75rem; line-height: 1rem; }

dialog p { color: inherit; }

.atlas { width: min(38rem, 100vw - 1.5rem); max-width: none; }
.atlas > header { display: flex; justify-content: space-between; align-items: baseline; }
.atlas ul {
  display: grid;
  grid-template-columns: minmax(0, 1fr);
  gap: 0.75rem;
  padding: 0;
  list-style: none;
  outline: none;
}
.atlas li { display: flex; flex-wrap: wrap; align-items: center; gap: 0.25rem; }
.plate { display: flex; flex: 1 1 18rem; justify-content: start; gap: 0.75rem; text-align: start; }
.plate:disabled { opacity: 1; }
.plate canvas { flex: none; width: min(10rem, 30vw); border-radius: 0.4rem; background: #252527; }
.plate > span { display: grid; justify-items: start; gap: 0.15rem; overflow-wrap: anywhere; }
.plate-tools { display: flex; margin-inline-start: auto; }
.atlas form { display: flex; width: 100%; gap: 0.5rem; }
.atlas form input { flex: 1; min-width: 0; }
.atlas small { color: var(--faint); font-size: 0.8rem; }

.toasts { --toasts-inset: auto 0.75rem 4.5rem auto; }
.toast { border: 0; background: var(--glass); }

.portrait { top: 0.75rem; right: 0.75rem; display: grid; gap: 0.25rem; width: 16rem; }
.portrait header { display: flex; justify-content: space-between; align-items: center; }
.portrait small { color: var(--faint); }
.gauge {
  display: grid;
  grid-template-columns: 4.6rem 1fr 3.2rem;
  align-items: center;
  font-size: 0.75rem;
}
.gauge div { height: 6px; border-radius: 3px; background-color: rgb(255 255 255 / 12%); }
.gauge b { text-align: end; font-weight: 500; font-variant-numeric: tabular-nums; }

@media (max-width: 44rem) and (height > 44rem) {
  .portrait { top: auto; bottom: 4.75rem; left: 0.75rem; width: auto; }
  .timeline ~ .portrait { bottom: 7.75rem; }
  .timeline:has(small) ~ .portrait { bottom: 8.75rem; }
}

@media (max-width: 44rem) {
  .almanac:not(.folded) { right: 0.75rem; width: auto; }
}

/* On a phone the toolbar takes two rows, so that each button is still large enough for a finger. */
@media (max-width: 38rem) {
  .toolbar { flex-wrap: wrap; justify-content: center; width: 18.75rem; }
  .hint, .timeline, .portrait { margin-bottom: 3rem; }
  .toasts { --toasts-inset: auto 0.75rem 7.5rem auto; }
}

/* The camera keeps a followed hippo in the middle, so in a small window the card is short. */
@media (max-width: 44rem), (max-height: 44rem) {
  .portrait { grid-template-columns: auto 1fr; gap: 0 0.5rem; padding-block: 0.4rem; }
  .portrait header, .gauge { grid-column: 1 / -1; }
  .portrait header { height: 1.5rem; }
  .portrait :is(p, small) { grid-row: 2; font-size: 0.75rem; line-height: 1.2; }
  .portrait small { text-align: end; }
}

/* In a low one, it shares the top with a shorter almanac, whose figures make way for a warning. */
@media (max-height: 44rem) {
  main:has(.portrait) .almanac:not(.folded) { gap: 0.3rem; width: 19.5rem; padding-block: 0.5rem; }
  main:has(.portrait) .almanac h1 { position: absolute; opacity: 0; }
  main:has(.portrait) .almanac button { top: 0; }
  main:has(.portrait):has(.unsaved) :is(.day-bar, .tallies, .ledger) { display: none; }
  main .portrait ~ .panel.unsaved {
    top: 3.5rem;
    padding-block: 0.3rem;
    font-size: 0.75rem;
    line-height: 1.2;
  }
  .portrait {
    inset: 0.75rem 0.75rem auto auto;
    width: min(19.5rem, 100vw - 21.5rem);
  }
}

/* If there's no room for the two side by side, the card goes underneath. */
@media (max-height: 44rem) and (max-width: 38rem) {
  main { --card-top: 7.75rem; }
  main:has(.folded):not(:has(.unsaved)) { --card-top: 3.5rem; }
  main:has(.portrait) .almanac:not(.folded) { width: auto; }
  main .portrait ~ .panel.unsaved { width: 100vw; }
  .portrait {
    inset: var(--card-top) 0.75rem auto;
    width: auto;
  }
}
