.welcome { display: grid; justify-items: center; gap: 1.75rem; max-width: 54rem; margin: 7vh auto; }
h2 { font: 600 clamp(1.875rem, 5vw, 3rem) / 1.1 var(--font-heading); text-align: center; }

ol {
  display: grid;
  grid-template-columns: repeat(auto-fit, minmax(14rem, 1fr));
  gap: 1rem;
  width: 100%;
  margin: 0;
  padding: 0;
}

li {
  display: grid;
  align-content: start;
  gap: 0.375rem;
  margin: 0;
  padding: 1.25rem;
  border: 1px solid var(--border);
  border-radius: 10px;
  background: var(--slip);
}

li :global(svg) { width: 1.75rem; height: 1.75rem; color: var(--primary-text); }
li b { font: 600 1.375rem var(--font-heading); }

.alert, .sample { max-width: none; margin: 0; border-radius: 0; }

.sample {
  padding: 0.375rem 1.5rem;
  background: var(--tint);
  color: var(--ink);
  text-align: center;
}

.sample button { color: inherit; font-weight: 600; text-decoration: underline; }
