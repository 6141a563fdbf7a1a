.form-dialog { width: min(30rem, 100vw - 1rem); max-width: none; }
.form-dialog.roomy { width: min(56rem, 100vw - 1rem); }
form { display: grid; grid-template-columns: minmax(0, 1fr); gap: 1rem; max-width: none; }
form > :global(*) { margin: 0; }
h2 { font: 600 1.5rem var(--font-heading); }
footer { justify-content: end; }
