h2 { font-family: var(--font-heading); font-size: 1.8rem; line-height: 1.1 }

/* The result sits low, so that the train can be seen leaving above it. */
.result { margin-bottom: 1rem }
.result::backdrop { background: none; backdrop-filter: none }
