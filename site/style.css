@import "stet/look";

@palette { color: #38c8e0; gray: cool }

/* A control room at night is dark, whatever the device prefers. */
:root {
  color-scheme: dark;
  --mono: ui-monospace, "SF Mono", Menlo, Consolas, "DejaVu Sans Mono", monospace;
  --gutter: 0.625rem;
  --room: #05080d;
  --panel: #0a1018;
  --well: #131d2a;
  --rule: #17212e;
  --dim: #8596ab;
  --prose: #b3c2d4;
  --bright: #e2edf8;
  --good: #4fe3a1;
  --wary: #ffc857;
  --bad: #ff5d78;
  --untouched: #8596ab73;

  /* These bring Stet's own parts into the room's colors. */
  --background: light-dark(white, #0a1018);
  --card: light-dark(white, #0a1018);
  --popover: light-dark(white, #131d2a);
  --secondary: light-dark(white, #1b2838);
  --muted: light-dark(white, #131d2a);
  --accent: light-dark(white, #1b2838);
  --border: #1d2938;
}

body { background: var(--room); color: var(--bright) }

.panel { padding: 0.75rem 1rem; border: 1px solid var(--rule); border-radius: 0.625rem; background: var(--panel) }
.panel > header { display: flex; align-items: baseline; justify-content: space-between; gap: 1rem }
.panel > header h2 { margin: 0; color: var(--dim); font-size: 0.6875rem; letter-spacing: 0.09em; text-transform: uppercase }

.figure { margin: 0; font: 0.6875rem var(--mono); color: var(--dim) }
.figure b { font-size: 1rem; color: var(--bright) }

/* Whatever is drawn in the color of a trigger, a gauge or a fate takes it from --tint. */
.tint-beam { --tint: #f1e6c8 }
.tint-soft { --tint: #6f9dff }
.tint-jet { --tint: #ff9d57 }
.tint-photon { --tint: #d9f06a }
.tint-muon { --tint: #43dcf0 }
.tint-missing { --tint: #d193ff }
.tint-buffer { --tint: #bcd6ee }
.tint-dead { --tint: var(--bad) }
.tint-physics { --tint: var(--bright) }
.tint-recorded { --tint: var(--good) }
.tint-rejected { --tint: var(--dim) }
.tint-skipped { --tint: var(--wary) }
.tint-lost { --tint: var(--bad) }

/* A row of buttons, of which one is lit. */
.choices { display: flex; gap: 2px }

.choices button {
  flex: 1;
  min-height: 1.5rem;
  padding: 0;
  border-radius: 4px;
  background: var(--well);
  color: var(--dim);
  font: 0.6875rem var(--mono);
  text-align: center;
}

.choices button:hover:enabled { color: var(--bright) }

.choices button[aria-pressed="true"] {
  background: color-mix(in srgb, var(--tint) 20%, var(--panel));
  box-shadow: inset 0 0 0 1px var(--tint);
  color: var(--bright);
}

@media (pointer: coarse) {
  .choices button { min-height: 2.25rem }
}
