h2 { margin: 0; font: 600 0.875rem var(--font-sans); letter-spacing: 0; white-space: nowrap; }
p { margin: 0; font-size: 0.8125rem; }

.lanes {
  position: relative;
  display: grid;
  grid-template-columns: repeat(5, minmax(14.5rem, 1fr));
  gap: 0.625rem;
  overflow-x: auto;
}

.lane {
  display: flex;
  flex-direction: column;
  padding: 0.5rem;
  border-top: 3px solid var(--stage);
  border-radius: 3px 3px 10px 10px;
  background: var(--tray);
}

.lane > header {
  display: flex;
  flex-wrap: wrap;
  align-items: center;
  gap: 0 0.375rem;
  padding: 0.25rem 0.25rem 0.625rem;
}

.barred {
  background: repeating-linear-gradient(135deg, var(--tray) 0 10px, var(--desk) 10px 20px);
}

.lane-total { margin-inline-start: auto; color: var(--muted-foreground); font-size: 0.8125rem; }
.hint { padding: 0.5rem 0.25rem; color: var(--muted-foreground); }

.lane .badge { background: var(--slip); }

.cards { flex: 1; min-height: 6rem; }

.cards > :global(li) {
  position: relative;
  padding: 0.625rem;
  border-radius: 8px;
  background: var(--slip);
  box-shadow: 0 1px 2px #0000000f;
}

/* The drag handle goes in a card's corner, to leave the whole width for its words. */
.cards > :global(li > button) { position: absolute; inset: 0.25rem 0.25rem auto auto; }

.set-aside {
  display: flex;
  flex-wrap: wrap;
  gap: 0.75rem 1.5rem;
  padding: 0.75rem;
  border: 1px dashed var(--input);
  border-radius: 10px;
}

.set-aside header { flex: 0 1 13rem; display: grid; align-content: center; gap: 0.25rem; }

.set-aside ul {
  flex: 1 1 18rem;
  display: grid;
  grid-template-columns: repeat(auto-fill, minmax(min(21rem, 100%), 1fr));
  gap: 0.625rem;
  margin: 0;
  padding: 0;
}

.set-aside li > :global(button) { border: 1px solid var(--border); background: var(--slip); }

.set-aside li {
  display: flex;
  align-items: center;
  justify-content: space-between;
  gap: 0.5rem;
  padding: 0.5rem 0.75rem;
  border-radius: 8px;
  background: var(--tray);
  overflow-wrap: anywhere;
}
