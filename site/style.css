@import "stet/look";
@palette { color: #f0c48a; gray: warm }

/* A finger may scroll a panel, but two can't magnify the page, and the canvas takes every touch for
   itself. src/ui/pinch.stet lists all the rules for a pinch. */
*, ::backdrop { touch-action: pan-x pan-y; }
canvas { touch-action: none; }

html, body { margin: 0; height: 100%; overflow: hidden; background: #3a140e; }
canvas { position: fixed; inset: 0; width: 100%; height: 100%; }
.no-gpu { position: fixed; inset: 45% 1rem auto; text-align: center; }

/* Everything else floats over the desert, on smoked glass. */
.glass { background: rgb(30 10 8 / 0.78); border: 1px solid rgb(255 230 200 / 0.14); border-radius: 12px; color: #fbeedd; }

.controls { position: fixed; inset: auto 0 0.75rem; display: grid; justify-items: center; gap: 0.4rem; pointer-events: none; }
.over-toolbar { display: flex; align-items: end; gap: 0.4rem; margin: 0 0.5rem; }
.hint { margin: 0; padding: 0.15rem 0.7rem; border: 0; font-size: 0.8rem; text-align: center; }
.toolbar { display: flex; align-items: center; gap: 0.25rem; padding: 0.3rem; pointer-events: auto; }
.undo { flex: none; height: 2.75rem; pointer-events: auto; }

/* Undo is taller than the hint, so the messages and a father's card make way for it. */
main { --lift: 0rem; }
main:has(.undo) { --lift: 1.2rem; }
.toasts { --toasts-inset: auto 1rem calc(6.2rem + var(--lift)) auto; }
.toolbar .segmented { background: none; }
.showers { min-width: 1.15rem; border-radius: 1rem; background: #0c3a48; color: #9cf4ff; font-size: 0.75rem; font-weight: bold; line-height: 1.15rem; text-align: center; }
.toolbar [aria-pressed=true] { background: #f6dcb0; color: #38120c; }

.heading { position: fixed; inset: 0 0 auto; display: grid; grid-template-columns: 1fr auto; align-items: start; gap: 0.4rem 1rem; padding: 0.75rem 1rem 1.5rem; background: linear-gradient(rgb(30 10 8 / 0.7), rgb(30 10 8 / 0.4) 55%, transparent); font-variant-numeric: tabular-nums; pointer-events: none; }
.heading h1 { margin: 0; font: italic 1.6rem/1.2 Georgia, "Times New Roman", serif; color: #fff4e4; }
.heading p { margin: 0; color: #f6dcc0; font-size: 0.85rem; }
.heading hgroup { text-shadow: 0 1px 3px #200, 0 0 12px #200; }

.tally, .legend { grid-column: -2; display: flex; justify-content: space-between; gap: 0.6rem; margin: 0; padding: 0.4rem 0.8rem; }
.tally div { min-width: 4.4rem; }
.tally dt, .legend dt { color: #d8b8a0; font-size: 0.72rem; }
.tally dd, .legend dd { margin: 0; font-size: 1rem; white-space: nowrap; }
.legend { background: rgb(30 10 8 / 0.94); }
.legend dd { display: flex; align-items: center; gap: 0.3rem; }
.mark { flex: none; width: 1rem; height: 1rem; fill: currentColor; }
.mark path { fill: none; stroke: currentColor; stroke-width: 4.5; stroke-linecap: round; stroke-linejoin: round; }
.wet { color: #7cf0ff; }

.leaders { position: fixed; inset: 0; width: 100%; height: 100%; pointer-events: none; }
.leaders line { stroke: currentColor; stroke-width: 1.5; }
.leaders circle { fill: currentColor; stroke: #200; }
.pool-labels { position: fixed; inset: 0; margin: 0; padding: 0; overflow: hidden; list-style: none; pointer-events: none; }
.pool-labels li { position: absolute; display: grid; align-content: center; margin: 0; padding: 0; border: 1px solid transparent; border-radius: 8px; background: rgb(30 10 8 / 0.6) padding-box; font-size: 0.75rem; line-height: 1.2; text-align: center; white-space: nowrap; font-variant-numeric: tabular-nums; }
main:has(.legend) .pool-labels li { background-color: rgb(30 10 8 / 0.88); }
.pool-labels small { color: #f0d8c0; font-size: 0.68rem; }

.father { position: fixed; left: 1rem; bottom: 0.75rem; width: 18.5rem; background: rgb(30 10 8 / 0.94); padding: 0.6rem 0.8rem; font-size: 0.82rem; font-variant-numeric: tabular-nums; }
.father header { display: flex; justify-content: space-between; align-items: start; }
.father h2 { margin: 0; font-size: 0.92rem; }
.father h3 { margin: 0.5rem 0 0.15rem; color: #d8b8a0; font-size: 0.72rem; font-weight: normal; }
.father p, .father ol { margin: 0; padding: 0; font-size: inherit; }
.father .brood { margin-top: 0.4rem; }
.father li { display: grid; grid-template-columns: 5.4rem 1fr 3.2rem; align-items: center; gap: 0.4rem; margin: 0; }
.father li span { text-align: right; }
.father progress { width: 100%; min-width: 0; }

.guide { width: 46rem; background: #2a100c; max-width: calc(100vw - 2rem); }
.guide h3 { margin: 0; font-size: 0.95rem; }
.guide .marks { padding: 0; }
.guide .marks li { display: flex; align-items: center; gap: 0.5rem; }

.record { width: 32rem; background: #2a100c; max-width: calc(100vw - 1rem); font-variant-numeric: tabular-nums; }
.record h3 { margin: 0 0 0.4rem; font-size: 0.95rem; }
.record p { margin: 0; }
.record th { white-space: normal; vertical-align: bottom; }
.record th, .record td { height: auto; padding: 0.3rem 0 0.3rem 0.5rem; background: #2a100c; }
.record tr > :first-child { padding-left: 0; text-align: left; }

/* In a narrow window, the card would cover the buttons, and in a short one, the heading. */
@media (max-width: 82rem) { .father { bottom: calc(6.2rem + var(--lift)); max-height: calc(100dvh - 10.5rem - var(--lift)); overflow-y: auto; } }

@media (max-width: 48rem) {
  .heading h1 { font-size: 1.3rem; }
  .heading p { font-size: 0.78rem; }
  .tally, .legend { padding-block: 0.2rem; }
  .tally div { min-width: 0; }
  .tally dd, .legend dd { font-size: 0.85rem; }

  /* The buttons stay in one row, with their names under their icons. */
  .toolbar { gap: 0; padding: 0.2rem; }
  .toolbar .segmented { gap: 0; padding: 0; }
  .toolbar .named { position: relative; flex-direction: column; gap: 0.1rem; width: 2.8rem; min-width: 0; height: 2.6rem; min-height: 0; padding: 0; font-size: 0.68rem; line-height: 1; }
  .toolbar > .icon { width: 2.4rem; min-width: 0; height: 2.6rem; min-height: 0; }
  .showers { position: absolute; top: 0.05rem; right: -0.1rem; }
}

/* The heading is one column, and a message goes under it if it would cover the card. */
@media (max-width: 40rem) {
  .heading { grid-template-columns: 1fr; }
  .father { max-height: calc(100dvh - 16.5rem - var(--lift)); }
  main:has(.father) .toasts { --toasts-inset: 10.2rem 1rem auto auto; }
}
