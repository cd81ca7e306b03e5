@import "stet/look";
@palette { color: #3fb6c8; gray: cool }

:root { --font-heading: Georgia, "Times New Roman", serif; }
html, body { margin: 0; height: 100%; background: #0a1016; }

main { --beside: 300px; display: grid; grid-template: 100dvh / var(--beside) minmax(0, 1fr); }
.picture { position: relative; min-height: 0; overflow: clip; }
.picture canvas { position: absolute; width: 100%; height: 100%; touch-action: none; cursor: crosshair; }
.picture .alert { position: absolute; inset: 3.5rem 1rem auto; }

.corner { position: absolute; inset: 0.5rem 0.5rem auto auto; display: flex; gap: 0.4rem; pointer-events: none; }
.corner > :not(.clock) { pointer-events: auto; }
.clock, .ruler span { font-variant-numeric: tabular-nums; white-space: nowrap; pointer-events: none; }
.clock { display: flex; align-items: center; gap: 0.6rem; margin: 0; padding: 0.2rem 0.6rem; border-radius: 0.4rem; background: #0c131ad0; font-size: 0.9rem; }
.ruler span { position: absolute; translate: 0 -50%; padding: 0.05rem 0.2rem; border-radius: 0.25rem; background: #0c131a99; color: #d4f1f1; font-size: 0.8rem; line-height: 1; }
.ruler span::after { content: ""; position: absolute; right: 100%; top: calc(50% - 0.5px); width: 0.6rem; border-top: 1px solid; }

/* The newest notice hangs under the clock, far from the skins. A dialog's buttons may be there too. */
.toasts { --toasts-inset: 3.25rem 0.5rem auto auto; width: max-content; max-width: calc(100vw - var(--beside) - 1rem); }
.toast { margin: 0; padding-block: 0.25rem; font-size: 0.875rem; line-height: 1.25; }
.toast ~ .toast, main:has(:modal) .toast { display: none; }

/* The crosshair only shows while it has the focus, and never gets in a pointer's way. */
.crosshair, #crosshair-keys { position: absolute; opacity: 0; pointer-events: none; }
.crosshair:focus, .crosshair:focus + #crosshair-keys { opacity: 1; }
.crosshair {
  width: 1.75rem;
  height: 1.75rem;
  min-height: 0;
  padding: 0;
  translate: -50% -50%;
  border-radius: 50%;
  background: radial-gradient(white 1.5px, transparent 2.5px);
  outline: 2px solid white;
  transition: none;
}
#crosshair-keys { inset: auto 8rem 0.6rem 0.6rem; width: fit-content; margin: 0; padding: 0.3rem 0.6rem; border-radius: 0.4rem; background: #0c131a; font-size: 0.8rem; }

aside {
  display: flex;
  flex-direction: column;
  gap: 1.1rem;
  padding: 1.1rem;
  overflow-y: auto;
  background: #0c131a;
}
h1 { font-size: 1.65rem; font-weight: normal; }
aside p { margin: 0; font-size: 0.85rem; }
aside .advice { font-size: 0.8rem; line-height: 1.3; }
aside .stack { --gap: 0.5rem; }
aside > footer { display: flex; flex-wrap: wrap; gap: 0.5rem 0; justify-content: space-between; align-items: center; margin-top: auto; }
aside button[aria-pressed="true"] { background: #16343e; border-color: #5fc8d8; }

.salts { display: grid; grid-template-columns: repeat(5, minmax(0, 1fr)); gap: 3px; }
.salts button { flex-direction: column; gap: 0.3rem; height: auto; padding: 0.55rem 0 0.4rem; font-size: 0.68rem; }

/* A row of radio buttons, each of which is invisible and covers its label. */
.choices { display: grid; grid-auto-flow: column; grid-auto-columns: minmax(0, 1fr); gap: 3px; align-items: center; text-align: center; }
.choices label { position: relative; display: flex; justify-content: center; align-items: center; min-height: 2.5rem; border: 1px solid transparent; border-radius: 0.4rem; background: #2a2d30; font: inherit; }
.choices input { position: absolute; inset: 0; width: 100%; height: 100%; margin: 0; opacity: 0; cursor: pointer; }
.choices label:has(:checked) { background: #16343e; border-color: #5fc8d8; }
.choices label:has(:focus-visible) { outline: 2px solid white; }
.sizes { font-size: 0.72rem; }
.sizes label { min-height: 1.65rem; }

.instruments { display: grid; grid-template-columns: repeat(4, minmax(0, 1fr)); gap: 3px; }
.instruments button { gap: 0.25rem; padding-inline: 0; }
.hint { flex: none; min-height: 2lh; }

.grain {
  width: 1.35rem;
  height: 1.35rem;
  clip-path: polygon(50% 0, 100% 38%, 81% 100%, 19% 100%, 0 38%);
  background: linear-gradient(135deg, var(--pale) 42%, var(--deep) 43%);
}
.copper { --deep: #1560f0; --pale: #5fd8ff; }
.nickel { --deep: #12a04c; --pale: #a8f070; }
.iron { --deep: #c2400e; --pale: #ffb040; }
.cobalt { --deep: #8a2fd0; --pale: #ff80c8; }
.calcium { --deep: #b8b4b0; --pale: #fff8e8; }

aside h2, aside h3 { display: flex; justify-content: space-between; align-items: baseline; font-size: 1.05rem; font-weight: normal; }
aside h3 { font-size: 0.95rem; }
#tower span { font: 0.8rem var(--font-sans); }
aside h2 small { font: 0.75rem var(--font-sans); color: var(--muted-foreground); }
#jar, #reading { padding-top: 0.8rem; border-top: 1px solid var(--border); }

.figures { display: grid; grid-template-columns: 6rem 1fr; gap: 0.1rem 0; margin: 0; font-size: 0.8rem; }
.figures dt { color: var(--muted-foreground); }
.figures dd { display: grid; grid-template-columns: 1fr 2.8rem; align-items: center; margin: 0; text-align: right; font-variant-numeric: tabular-nums; }
.figures dd.plain { display: block; }
.bar, .bar span { display: block; height: 5px; border-radius: 3px; background: #1c2730; }
.bar .salt { background: #5fc8d8; }
.bar .pressure { background: #ff9c4a; }
.bar .strength { background: #c5ced6; }

.new-jar p { margin-bottom: -0.6rem; }

.notebook { width: 60rem; max-width: calc(100vw - 1rem); padding-top: 0; scroll-padding-top: 4.5rem; }
.notebook > header { position: sticky; top: 0; z-index: 3; display: flex; flex-direction: row; gap: 0.5rem; align-items: center; margin: 0; padding-block: 0.8rem; background: inherit; }
.notebook > header + * { margin-top: 0; }
.notebook h2 { flex: 1; font-size: 1.4rem; outline: none; }
.notebook h3 { font-size: 1.1rem; }
.notebook h3 + * { margin-top: 0.4rem; }
.notebook td { height: auto; padding-block: 0.3rem; }
#rows td:last-child { white-space: normal; }

/* In a narrow window, a tower's row and its headings each take two lines, so that nothing is off to the side. */
@media (max-width: 56rem) {
  .notebook { padding-inline: 0.7rem; }
  .notebook :is(#means, #rows) { margin-inline: 0; padding-inline: 0; }
  .notebook :is(#means, #rows) :is(th, td) { min-width: 0; height: auto; padding: 0.15rem 0.2rem; font-size: 0.8rem; text-align: left; white-space: normal; }
  .notebook, #rows thead { background: #1c2022; }
  #rows { overflow: visible; }
  #rows :is(table, thead, tbody) { display: block; }
  #rows thead { position: sticky; top: 3.5rem; z-index: 2; }
  #rows th { position: static; display: flex; align-items: center; }
  #rows tr { display: grid; grid-template-columns: 3fr 4fr 4fr 5fr 4fr; padding-block: 0.2rem; border-bottom: 1px solid var(--border); }
  #rows :is(th, td) { border: 0; box-shadow: none; }
  #rows th button { flex-direction: row; margin: 0; padding: 0; white-space: normal; text-align: left; }
  #rows tr > :first-child { grid-row: span 2; }
}

.lesson p, .lesson ul, .lesson ol { margin-top: 0.6rem; font-size: 0.9rem; color: inherit; }
.lesson h2 { font-size: 1.4rem; outline: none; }
.lesson h3 { font-size: 1.1rem; }
#experiment { margin-top: 1.5rem; }

/* A short window or a phone has less air in the panel, which leaves room for the longest reading. */
@media (max-height: 740px), (orientation: portrait) {
  aside { gap: 0.5rem; padding-block: 0.5rem; }
  aside .stack { --gap: 0.3rem; }
  .salts button { padding-block: 0.35rem 0.25rem; }
  #jar, #reading { padding-top: 0.4rem; }
  aside .hint { font-size: 0.8rem; line-height: 1.3; }
  .figures { row-gap: 0; line-height: 1.4; }
  aside > footer { row-gap: 0.15rem; }
}

/* In an upright window, the controls go under the jar. */
@media (orientation: portrait) {
  main { --beside: 0px; grid-template: 60dvh 40dvh / minmax(0, 1fr); }
  aside { order: 1; gap: 0.3rem; padding-inline: 0.7rem; }
  aside > hgroup { order: 3; }
  aside > footer { order: 1; margin-top: 0; }
  #jar { order: 2; }
  .salts button { flex-direction: row; gap: 0.2rem; min-height: 2.4rem; padding-block: 0; }
  .grain { width: 0.9rem; height: 0.9rem; }
  .sizes label { min-height: 2rem; }

  /* The tool's hint makes way for a reading. */
  #tools { display: contents; }
  aside:has(#tower) .hint { order: 1; }
}

/* A high-contrast theme drops backgrounds, so those that mean something are put back, in its colors where they can be. */
@media (forced-colors: active) {
  .grain, .bar, .crosshair { forced-color-adjust: none; }
  aside button[aria-pressed="true"], .choices label:has(:checked), .notebook [aria-current="page"] {
    forced-color-adjust: none;
    background: Highlight;
    border-color: Highlight;
    color: HighlightText;
  }
  :is([aria-pressed="true"], [aria-current="page"]):focus-visible, .choices label:has(:focus-visible) { outline: 2px solid CanvasText; outline-offset: 1px; }

  /* An edge shows a salt against a background of its own color, and a clip would cut that off. */
  .grain { clip-path: none; border: 1px solid CanvasText; border-radius: 0.25rem; }
  .bar { background: Canvas; outline: 1px solid CanvasText; }
  .figures .bar span { background: CanvasText; }
}
