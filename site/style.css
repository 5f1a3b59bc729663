@import "stet/look";

@palette { color: #0a8f86; gray: warm }

:root {
  color-scheme: light;
  --font-heading: Rockwell, "Roboto Slab", Georgia, serif;
  --ink: #262238;
  --paper: #fff7e3;
  --bike: #12d0bd;
  --amber: #ffc93c;
  --bounce: #a98bff;
}

/* A latch has the same color wherever it's shown. */
.tight { --state: #6fe39a }
.rattling { --state: #ffa23a }
.open { --state: #ff6f91 }

main { position: fixed; inset: 0; overflow: hidden }

/* In a ride, one stray finger mustn't start a scroll, or the riding buttons would hear no other. */
main:has(.dashboard) { touch-action: pinch-zoom }

.ticket {
  display: grid;
  gap: 0.9rem;
  width: min(28rem, 100vw - 1.2rem);
  padding: 1.4rem 1.5rem;
  border: 3px solid var(--ink);
  border-radius: 14px;
  background: var(--paper);
  color: var(--ink);
  box-shadow: 7px 8px 0 rgb(38 34 56 / 0.4);
}

.ticket > * { margin: 0 }
.ticket button { font-weight: 700 }

@media (max-height: 360px) {
  .ticket { gap: 0.5rem; padding-block: 0.6rem }
}

kbd {
  min-width: 1.7rem;
  padding: 0.15rem 0.4rem;
  border: 2px solid var(--ink);
  border-bottom-width: 4px;
  border-radius: 6px;
  background: white;
  color: var(--ink);
  font: 700 0.8rem var(--font-sans);
  text-align: center;
}

kbd.shortcut { padding: 0; border: 0; background: none }

@media (prefers-reduced-motion: reduce) {
  main * { animation: none !important }
}
