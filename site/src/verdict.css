/* The card hangs in the sky, where it leaves the floor in view. It shares the stage's rows, so that
   a short stage grows to hold it. */
.verdict {
  grid-area: 1 / 1 / 3;
  display: grid;
  justify-items: center;
  gap: 0.7rem;
  width: min(25rem, 100% - 1.4rem);
  margin: 0.7rem auto;
  padding: 1rem;
  border-radius: 14px;
  background: var(--paper);
  box-shadow: 0 10px 30px rgb(0 0 0 / 0.35);
  color: var(--ink);
  text-align: center;
}

h2 { font-size: 1.6rem }
ul { display: flex; justify-content: space-around; width: 100%; margin: 0; padding: 0; list-style: none }
li { display: grid; justify-items: center; gap: 0.2rem; margin: 0; font-size: 0.8rem }
li:not(.met) { color: var(--faded-ink); text-decoration: line-through }

.star {
  width: 2.6rem;
  height: 2.6rem;
  background: var(--rule);
  clip-path: polygon(50% 0, 65% 32%, 100% 37%, 74% 62%, 81% 97%, 50% 80%, 19% 97%, 26% 62%, 0 37%, 35% 32%);
}
.met .star { background: #f0b000 }

/* High contrast drops backgrounds in any colors but its own. A missed star has a smaller one cut out. */
@media (forced-colors: active) {
  .star, .met .star { background: CanvasText }
  li:not(.met) .star::before { content: ""; display: block; height: 100%; background: Canvas; clip-path: inherit; scale: 0.72; transform-origin: 50% 54% }
}

@media (prefers-reduced-motion: no-preference) {
  .verdict { animation: lower 0.35s ease-out }
  .met .star { animation: pop 0.4s 0.25s backwards cubic-bezier(0.3, 1.8, 0.6, 1) }
  .met:nth-child(2) .star { animation-delay: 0.45s }
  .met:nth-child(3) .star { animation-delay: 0.65s }
}

@keyframes lower { from { opacity: 0; translate: 0 -2rem } }
@keyframes pop { from { scale: 0; rotate: -90deg } }
