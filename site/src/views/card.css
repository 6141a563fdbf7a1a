.customer-card { flex: 1; min-width: 0; }
header { padding-inline-end: 1.5rem; }

.stage-menu {
  position: absolute;
  inset: 2.25rem 0.45rem auto auto;
  color: var(--muted-foreground);
}

h3 {
  margin: 0;
  font: 600 0.9375rem/1.3 var(--font-sans);
  letter-spacing: 0;
  overflow-wrap: anywhere;
}

p { margin: 0; }
.figure { margin-top: 0.25rem; font-size: 1.375rem; }
.held .figure { color: var(--muted-foreground); }
.lateness { color: var(--muted-foreground); font-size: 0.8125rem; }
.lateness::before { content: "●"; margin-inline-end: 0.3em; color: var(--age); }

.flag {
  display: flex;
  align-items: start;
  gap: 0.4rem;
  width: 100%;
  margin-top: 0.5rem;
  border-radius: 6px;
  color: var(--muted-foreground);
  font-size: 0.8125rem;
  line-height: 1.3;
  text-align: start;
}

.flag :global(svg) { flex: none; width: 1rem; height: 1rem; }

.flag:is(.amber, .green, .red) {
  padding: 0.375rem 0.5rem;
  background: var(--tint);
  color: var(--ink);
  font-weight: 500;
}
