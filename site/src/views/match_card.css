.match {
  display: flex;
  flex-wrap: wrap;
  overflow: hidden;
  border: 1px solid var(--border);
  border-radius: 10px;
  background: var(--slip);
  overflow-wrap: anywhere;
}

p { margin: 0; }
.slip, .proposal { padding: 0.875rem 1rem; }
.slip { flex: 1 1 13rem; background: color-mix(in srgb, var(--tray) 55%, var(--slip)); }
.figure { font-size: 1.625rem; line-height: 1.2; }
.proposal { flex: 3 1 18rem; }
ul { margin: 0.5rem 0 0; padding: 0; }

li {
  display: flex;
  gap: 0.5rem;
  margin: 0;
  padding: 0.25rem 0;
  border-top: 1px dotted var(--input);
}

li b { margin-inline-start: auto; font-variant-numeric: tabular-nums; }
.short-menu { margin-top: 0.5rem; }
footer { flex-basis: 100%; padding: 0.5rem 1rem; border-top: 1px solid var(--border); }
.holds { font-size: 0.8125rem; }
.accept { background: var(--tint); color: var(--ink); font-weight: 600; }
.accept:hover { box-shadow: inset 0 0 0 1px; }
