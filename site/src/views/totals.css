.totals { display: flex; flex-wrap: wrap; align-items: center; gap: 1rem 2.25rem; }
dl, dd { margin: 0; }
dt, dd { font-size: 0.8125rem; }
dt, dd:not([class]), dd[class=""] { color: var(--muted-foreground); }
dd.figure { font-size: 1.375rem; line-height: 1.35; }
.lead dd.figure { font-size: 2.25rem; line-height: 1.1; }

.aging { flex: 1 1 21rem; }
.bar { display: flex; gap: 2px; height: 0.75rem; overflow: hidden; border-radius: 1rem; }
.bar:empty { background: var(--border); }
.bar span { flex-grow: 1; min-width: 3px; background: var(--age); }

ul {
  display: flex;
  flex-wrap: wrap;
  justify-content: space-between;
  gap: 0.5rem;
  margin: 0.5rem 0 0;
  padding: 0;
}

li { display: grid; font-size: 0.8125rem; }
li b { font-weight: 600; }
li span { color: var(--muted-foreground); }
li span::before { content: "●"; margin-inline-end: 0.3em; color: var(--age); }

@media (max-width: 40rem) {
  .totals { justify-content: space-between; gap: 1rem 0.5rem; }
  dl:not(.lead) { flex: 1 1 40%; }
  dt, dd { font-size: 0.75rem; }
  dd.figure { font-size: 1.125rem; }
}
