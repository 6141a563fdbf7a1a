.account { width: min(68rem, 100vw); max-width: none; background: var(--desk); }
header { display: flex; align-items: center; justify-content: space-between; gap: 1rem; }
h2 { margin: 0; font: 600 1.875rem var(--font-heading); overflow-wrap: anywhere; }
h3 { margin: 0.75rem 0 0; font: 600 0.875rem var(--font-sans); }

.stages { display: flex; gap: 3px; margin: 0.75rem 0 1.25rem; }

.stages button {
  flex: 1;
  display: flex;
  flex-wrap: wrap;
  align-items: center;
  justify-content: center;
  gap: 0 0.375rem;
  min-width: 0;
  padding: 0.5rem 0.125rem;
  border-top: 3px solid var(--stage);
  border-radius: 2px 2px 6px 6px;
  background: var(--tray);
  font-size: 0.8125rem;
  text-align: center;
  white-space: normal;
}

.stages button:hover:enabled { background: color-mix(in srgb, var(--stage) 14%, var(--slip)); }

.stages button[aria-pressed="true"]:enabled {
  background: color-mix(in srgb, var(--stage) 75%, #000);
  color: #fff;
  font-weight: 600;
}

.halves { display: grid; grid-template-columns: minmax(0, 3fr) minmax(0, 2fr); gap: 1.75rem; }
aside { display: grid; grid-template-columns: minmax(0, 1fr); align-content: start; gap: 0.625rem; }
aside :global(.list :is(div, span:not(.badge), small)) { white-space: normal; overflow-wrap: anywhere; }
.email { display: grid; grid-template-columns: minmax(0, 1fr) auto; gap: 0.375rem; }
.email button { align-self: end; }

@media (max-width: 52rem) {
  .halves { grid-template-columns: minmax(0, 1fr); }
  .stages button { font-size: 0.75rem; }
}

/* Only the letter is printed. What's beside it names disputed invoices, and has private notes. */
@media print {
  .account { width: auto; background: none; }
  header, .stages, aside { display: none; }
  .halves { display: block; }
}
