.sentence {
  display: flex;
  align-items: center;
  gap: 1rem;
  padding: 0.5rem var(--page-margin);
  background: #bfe5f2;
}

.sentence > :global(.foreman) { width: clamp(3.2rem, 8vw, 5rem) }

.bubble {
  position: relative;
  display: flex;
  flex: 1;
  align-items: center;
  gap: 0.5rem;
  min-height: 4.5rem;
  padding: 0.3rem clamp(0.5rem, 2vw, 1.4rem);
  border: 2px solid var(--ink);
  border-radius: 18px;
  background: #fff;
}

.bubble::before {
  content: "";
  position: absolute;
  top: calc(50% - 7px);
  left: -9px;
  width: 14px;
  height: 14px;
  border: solid var(--ink);
  border-width: 0 0 2px 2px;
  background: #fff;
  rotate: 45deg;
}

h1 {
  flex: 1;
  margin: 0;
  outline: none;
  font-size: clamp(1.2rem, 3.1vw, 2.3rem);
  line-height: 1.35;
}

.word {
  display: inline-block;
  width: auto;
  margin: 0 -0.08em;
  padding: 0 0.14em;
  border-radius: 0.25em;
  font: inherit;
  text-decoration: underline dotted #b5ab9c 2px;
  text-underline-offset: 0.22em;
}

.word:hover { background: #f1ece1 }
.word.focus { background: #ffe680 }
.word.earned { background: #d3f0d9; color: var(--right) }
.word.missed { background: #fde0db; color: var(--wrong); text-decoration: underline wavy 2px }

.listen {
  flex: none;
  width: clamp(2.5rem, 5vw, 3.2rem);
  height: clamp(2.5rem, 5vw, 3.2rem);
  padding: 0;
  border-radius: 50%;
  background: #e1f2f8;
  color: var(--primary-text);
}

.listen > :global(svg) { width: 55%; height: 55% }
