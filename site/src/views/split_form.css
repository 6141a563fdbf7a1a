.line {
  display: grid;
  grid-template-columns: minmax(0, 1fr) 6.5rem auto;
  align-items: center;
  gap: 0.375rem;
}

.line small { display: block; }
.line input { text-align: end; font-variant-numeric: tabular-nums; }

.tally {
  padding: 0.625rem;
  border-radius: 8px;
  background: var(--tint);
  color: var(--ink);
  font-weight: 600;
  text-align: center;
}
