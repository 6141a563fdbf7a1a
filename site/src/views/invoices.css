.invoice-buttons { display: flex; justify-content: end; gap: 0.25rem; }
