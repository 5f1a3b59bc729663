.stars, .star { display: inline-flex }
.star { color: #a79d8c }
.star :global(svg) { width: 1.15rem; height: 1.15rem }
.star.lit { color: #a86a00 }
.star.lit :global(svg) { fill: var(--amber) }

.goals { display: grid; gap: 0.3rem; margin: 0; padding: 0; list-style: none }
.goals li { display: flex; align-items: center; gap: 0.5rem; margin: 0; color: #6d6575 }
.goals .won { color: var(--ink); font-weight: 700 }
