textarea {
  width: 100%;
  max-width: none;
  height: 8rem;
  field-sizing: fixed;
  font: 0.8125rem/1.5 ui-monospace, monospace;
  white-space: pre;
}

.choices {
  display: grid;
  grid-template-columns: repeat(auto-fit, minmax(6.75rem, 1fr));
  gap: 0.5rem;
}

.choices label, select { min-width: 0; width: 100%; font-size: 0.8125rem; }

.alert { overflow-wrap: anywhere; }
