figure {
  margin: 0;
  overflow: hidden;
  border: 2px solid var(--ink);
  border-radius: 20px;
  background: #bfe5f2;
  box-shadow: 0 6px 0 var(--ink);
}

figure > svg { display: block; width: 100% }

figcaption { display: flex; align-items: center; gap: 0.75rem; margin: 0; padding: 0.9rem 1rem 0 }
figcaption > :global(.foreman) { width: 3.8rem }

p {
  flex: 1;
  margin: 0;
  padding: 0.7rem 0.9rem;
  border: 2px solid var(--ink);
  border-radius: 16px 16px 16px 2px;
  background: #fff;
  color: var(--ink);
  font-size: 1.15rem;
  font-weight: 700;
}

mark { padding: 0 0.15em; border-radius: 0.25em; background: #ffe680; color: inherit }

.chalk { fill: #fff; fill-opacity: 0.3; stroke: #a8803c; stroke-width: 2; stroke-dasharray: 8 7 }

.first { translate: 215px 78px }
.second { translate: 305px 78px }

@media (prefers-reduced-motion: no-preference) {
  .first { animation: first 7s ease-in-out infinite }
  .second { animation: second 7s ease-in-out infinite }
}

@keyframes first {
  0%, 8% { translate: 196px 294px }
  18% { translate: 90px 170px }
  28% { translate: 215px 78px }
}

@keyframes second {
  0%, 32% { translate: 196px 311px }
  44% { translate: 430px 200px }
  54% { translate: 305px 78px }
}
