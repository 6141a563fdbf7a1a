.letter-pane {
  display: grid;
  grid-template-columns: minmax(0, 1fr);
  align-content: start;
  gap: 0.875rem;
}

.letter-tools { --gap: 0.375rem; }
.stray { margin: 0; font-size: 0.8125rem; }

.paper {
  padding: clamp(1rem, 4vw, 2.5rem);
  background: #fff;
  color: #23201b;
  box-shadow: 0 1px 2px #0002, 0 8px 24px #0001;
  font: 1rem/1.45 var(--font-heading);
  overflow-wrap: anywhere;
}

.paper header {
  display: flex;
  flex-wrap: wrap;
  align-items: baseline;
  justify-content: space-between;
  gap: 0 1rem;
  padding-bottom: 0.5rem;
  border-bottom: 3px double #1f6350;
}

.paper header b { color: #1f6350; letter-spacing: 0.08em; text-transform: uppercase; }
.paper h3 { margin: 1.5rem 0 1rem; font-size: 1.375rem; }
.paper p { margin: 0.75rem 0 0; white-space: pre-line; }
table { width: 100%; margin: 1rem 0; font: inherit; }
th, td { height: auto; padding: 0.375rem 0; background: none; color: inherit; font: inherit; }
th, tfoot td { font-weight: 700; }
tr > :not(:first-child) { padding-inline-start: 0.75rem; white-space: nowrap; }
tr > :last-child { text-align: end; }
tfoot tr { border-top: 1px solid; }

@media (max-width: 40rem) {
  .letter-tools > * { flex: 1 1 30%; }
}

@media print {
  .letter-tools, .stray { display: none; }
  .paper { box-shadow: none; font-size: 12pt; }
}
