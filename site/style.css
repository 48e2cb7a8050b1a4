@import "stet/look";
@palette { color: #f0c48a; gray: warm }

html, body { margin: 0; height: 100%; overflow: hidden; background: #3a140e; }
canvas { position: fixed; inset: 0; width: 100%; height: 100%; touch-action: none; }
.no-gpu { position: fixed; inset: 45% 1rem auto; text-align: center; }

/* Everything else floats over the desert, on smoked glass. */
.glass { background: rgb(30 10 8 / 0.78); border: 1px solid rgb(255 230 200 / 0.14); border-radius: 12px; color: #fbeedd; }

.controls { position: fixed; inset: auto 0 0.75rem; display: grid; justify-items: center; gap: 0.4rem; pointer-events: none; }
.hint { margin: 0 0.5rem; color: #fff4e4; text-align: center; text-shadow: 0 1px 3px #200, 0 0 10px #200; }
.toolbar { display: flex; align-items: center; gap: 0.25rem; padding: 0.3rem; pointer-events: auto; }
.toolbar .segmented { background: none; }
.toolbar [aria-pressed=true] { background: #f6dcb0; color: #38120c; }
