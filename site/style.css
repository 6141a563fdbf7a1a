@import "stet/look";

@palette { color: #1f6350; gray: warm }

:root {
  --font-heading: "Iowan Old Style", Charter, "Bitstream Charter", Cambria, "Liberation Serif", serif;
  --desk: light-dark(#f8f5ee, #171614);
  --tray: light-dark(#efeadf, #211f1c);
  --slip: light-dark(#fff, #2d2a26);
}

html, body { background: var(--desk); }
:root:has(:modal) { overflow: hidden; }

.masthead { display: flex; flex-wrap: wrap; align-items: center; gap: 0.5rem 2rem; padding: 0.625rem 1.5rem; border-bottom: 1px solid var(--border); background: var(--background); }
.masthead h1 { display: flex; align-items: center; gap: 0.5rem; margin: 0; color: var(--primary-text); font-size: 1.25rem; }
.tools { display: flex; gap: 0.25rem; margin-inline-start: auto; }
main { display: grid; grid-template-columns: minmax(0, 1fr); gap: 1.25rem; max-width: 100rem; margin-inline: auto; padding: 1.25rem 1.5rem; }

.figure { font-family: var(--font-heading); font-weight: 600; font-variant-numeric: lining-nums tabular-nums; }

/* These only set variables, and each view decides what to color with them. */
.amber { --tint: light-dark(#fdf0cf, #433416); --ink: light-dark(#744a00, #f5cf7d); }
.green { --tint: light-dark(#e0f0e8, #1c3a31); --ink: light-dark(#185543, #9bdcc4); }
.red { --tint: light-dark(#fbe3de, #4a231e); --ink: light-dark(#992a1a, #f7b0a4); }
.age-0 { --age: #dcb95a; }
.age-1 { --age: #dd8d3e; }
.age-2 { --age: #c9553a; }
.age-3 { --age: light-dark(#7e2432, #b03a55); }
[data-stage="attention"] { --stage: #7d8794; }
[data-stage="reminded"] { --stage: #4f8fc0; }
[data-stage="called"] { --stage: #8a6bbf; }
[data-stage="promised"] { --stage: #2f9474; }
[data-stage="final_notice"] { --stage: #c0402f; }
