@import "stet/look";

@palette { color: #1f6350; gray: warm }

:root {
  --font-heading: "Iowan Old Style", Charter, "Bitstream Charter", Cambria, "Liberation Serif", serif;
  --desk: light-dark(#f8f5ee, #100f0e);
  --tray: light-dark(#efeadf, #191815);
  --slip: light-dark(#fff, #24221e);
}

html, body { background: var(--desk); }
:root:has(:modal) { overflow: hidden; }

.masthead {
  display: flex;
  flex-wrap: wrap;
  align-items: center;
  gap: 0.5rem 2rem;
  padding: 0.625rem 1.5rem;
  border-bottom: 1px solid var(--border);
  background: var(--background);
}

.masthead h1 {
  display: flex;
  align-items: center;
  gap: 0.5rem;
  margin: 0;
  color: var(--primary-text);
  font-size: 1.25rem;
}

.tools { display: flex; gap: 0.25rem; margin-inline-start: auto; }

main {
  display: grid;
  grid-template-columns: minmax(0, 1fr);
  gap: 1.25rem;
  max-width: 100rem;
  margin-inline: auto;
  padding: 1.25rem 1.5rem;
}

.panel { margin: 0; padding: 0; }

.screen {
  display: grid;
  grid-template-columns: minmax(0, 1fr);
  gap: 0.875rem;
  width: 100%;
  max-width: 72rem;
  margin-inline: auto;
  outline: none;
}

.screen > header {
  display: flex;
  flex-wrap: wrap;
  align-items: center;
  justify-content: space-between;
  gap: 0.5rem 1rem;
}

.screen h2 { font: 600 1.75rem var(--font-heading); }

.ledger {
  padding: 1.25rem 1.5rem;
  border: 1px solid var(--border);
  border-radius: 10px;
  background: var(--background);
}

.to-match { max-width: 54rem; }

button.name {
  display: inline;
  width: auto;
  font-weight: 600;
  text-align: start;
  text-decoration: underline 1px color-mix(in srgb, currentColor 25%, transparent);
  text-underline-offset: 3px;
}

button.name:hover { color: var(--primary-text); text-decoration-color: currentColor; }

.figure {
  font-family: var(--font-heading);
  font-weight: 600;
  font-variant-numeric: lining-nums tabular-nums;
}

/* These only set variables, and each view decides what to color with them. */
.amber { --tint: light-dark(#fdf0cf, #433416); --ink: light-dark(#744a00, #f5cf7d); }
.green { --tint: light-dark(#e0f0e8, #1c3a31); --ink: light-dark(#185543, #9bdcc4); }
.red { --tint: light-dark(#fbe3de, #4a231e); --ink: light-dark(#992a1a, #f7b0a4); }
.age-0 { --age: #dcb95a; }
.age-1 { --age: #dd8d3e; }
.age-2 { --age: #c9553a; }
.age-3 { --age: light-dark(#7e2432, #b03a55); }
[data-stage="attention"] { --stage: #7d8794; }
[data-stage="reminded"] { --stage: #4f8fc0; }
[data-stage="called"] { --stage: #8a6bbf; }
[data-stage="promised"] { --stage: #2f9474; }
[data-stage="final_notice"] { --stage: #c0402f; }

.verdict {
  display: grid;
  justify-items: center;
  gap: 1.25rem;
  padding: 2.25rem 1.5rem 1.5rem;
  border-radius: 10px;
  background: var(--tint);
  color: var(--ink);
  text-align: center;
}

.verdict p { max-width: 24rem; margin: 0; }

.stamp {
  padding: 0.25rem 1rem;
  border: 4px double;
  border-radius: 6px;
  color: var(--ink);
  font: 700 1.5rem var(--font-heading);
  letter-spacing: 0.12em;
  text-transform: uppercase;
  rotate: -4deg;
}

@media (max-width: 40rem) {
  main, .ledger { padding: 0.875rem; }
  .masthead { gap: 0.25rem; padding: 0.5rem 0.875rem 0; }
  .masthead h1 { flex: 1; font-size: 1rem; line-height: 1.05; }
  .masthead [role="tablist"] { order: 1; justify-content: space-between; gap: 0.25rem; width: 100%; }
  .masthead [role="tab"] { gap: 0.25rem; font-size: 0.8125rem; }
  .tools { gap: 0; }
}

@media print {
  html, body { background: none; }
  .toasts { display: none; }

  /* The board is removed, and not just covered, so its text can't end up in a letter's PDF. */
  .app:has(.account) > :not(.account) { display: none; }
}
