form { display: grid; grid-template-columns: minmax(0, 1fr) auto; gap: 0.375rem; }
ol { display: grid; gap: 0.5rem; margin: 0; padding: 0; font-size: 0.8125rem; }
li { display: grid; grid-template-columns: 6rem 1fr; }
p { margin: 0; overflow-wrap: anywhere; }
li button { grid-column: 2; justify-self: start; font-size: inherit; text-align: start; white-space: normal; overflow-wrap: anywhere; }
