.sentence {
  display: flex;
  align-items: center;
  gap: 1rem;
  padding: 0.5rem var(--page-margin);
  background: #bfe5f2;
}

.sentence > :global(.foreman) { width: clamp(3.2rem, 8vw, 5rem) }

.bubble {
  position: relative;
  display: flex;
  flex: 1;
  align-items: center;
  gap: 0.5rem;
  min-height: 4.5rem;
  padding: 0.3rem clamp(0.5rem, 2vw, 1.4rem);
  border: 2px solid var(--ink);
  border-radius: 18px;
  background: #fff;
}

.bubble::before {
  content: "";
  position: absolute;
  top: calc(50% - 7px);
  left: -9px;
  width: 14px;
  height: 14px;
  border: solid var(--ink);
  border-width: 0 0 2px 2px;
  background: #fff;
  rotate: 45deg;
}

h1 {
  flex: 1;
  margin: 0;
  outline: none;
  font-size: clamp(1.2rem, 3.1vw, 2.3rem);
  line-height: 1.35;
}

.word {
  display: inline-block;
  width: auto;
  margin: 0 -0.08em;
  padding: 0 0.14em;
  border-radius: 0.25em;
  font: inherit;
  text-decoration: underline dotted #b5ab9c 2px;
  text-underline-offset: 0.22em;
}

.word:hover { background: #f1ece1 }
.word.focus { background: #ffe680 }
.word.earned { background: #d3f0d9; color: var(--right) }
.word.missed { background: #fde0db; color: var(--wrong); text-decoration: underline wavy 2px }

/* A blank has an ear, and stands up like the drill's other buttons. */
.word.blank {
  display: inline-grid;
  place-items: center;
  width: 2.6em;
  height: 1.2em;
  margin: 0 0 3px;
  border: 2px solid var(--ink);
  background: #bfe5f2;
  box-shadow: 0 3px 0 var(--ink);
  color: var(--primary-text);
  vertical-align: -0.05em;
}

.word.blank:hover { background: #e1f2f8 }
.word.blank:active { translate: 0 2px; box-shadow: 0 1px 0 var(--ink) }
.blank > :global(svg) { width: 0.85em; height: 0.85em }

/* Listen is dark and round, so that nobody who's after it taps a blank. */
.listen {
  --size: clamp(2.5rem, 5vw, 3rem);
  flex: none;
  gap: 0.35rem;
  height: var(--size);
  padding: 0 0.9rem 0 0.75rem;
  border-radius: var(--size);
  font-size: 1.05rem;
  font-weight: 700;
}

.listen > :global(svg) { width: 1.15rem; height: 1.15rem; fill: currentColor }

@media (max-width: 48rem) {
  .listen { width: var(--size); padding: 0 }
  .listen span { display: none }
}

@media (max-height: 33rem) and (orientation: landscape) {
  .sentence { padding-block: 0.2rem }
  .sentence > :global(.foreman) { width: 2.6rem }
  .bubble { min-height: 0; padding-block: 0.1rem; border-radius: 14px }
  h1 { font-size: 1.25rem }
  .listen { --size: 2.2rem }
}
