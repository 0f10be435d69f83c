.coach {
  display: flex;
  flex: 1;
  align-items: center;
  gap: clamp(0.6rem, 3vw, 2.5rem);
  min-width: 0;
  min-height: 0;
}

ul { margin: 0; padding: 0; list-style: none }

.tips { display: flex; flex-wrap: wrap; gap: 0.3rem 2rem; color: var(--muted-foreground) }
.tips li { display: flex; align-items: center; gap: 0.5rem; margin: 0 }

/* These are small copies of Listen's picture, and of a blank in the sentence. */
.tips :global(.listen) { color: var(--primary-text); fill: currentColor }

.blank {
  display: grid;
  place-items: center;
  width: 2.6em;
  height: 1.4em;
  border: 2px solid var(--ink);
  border-radius: 0.3em;
  background: #bfe5f2;
  color: var(--primary-text);
}

.word-card {
  --picture-width: clamp(3.9rem, 9vw, 6rem);
  display: flex;
  align-items: center;
  gap: clamp(0.45rem, 1.2vw, 0.9rem);
  min-width: 0;
}

.word-card > div { display: grid; line-height: 1.2 }
.word-card small { color: var(--muted-foreground); font-weight: 600; white-space: nowrap }
.word-card strong { font-size: clamp(1.05rem, 2.2vw, 1.6rem); white-space: nowrap }

.hint { color: var(--primary-text); font-size: clamp(0.95rem, 1.8vw, 1.3rem); font-weight: 600 }
.hint { max-height: 2.5em; overflow: auto; overflow-wrap: anywhere }

.asked small { color: var(--right) }
.asked > :global(.word-picture) { outline: 3px solid var(--right) }
.taken small { color: var(--wrong) }
.taken > :global(.word-picture) { outline: 3px solid var(--wrong) }

.praise { display: flex; flex-wrap: wrap; align-items: center; gap: 0.2rem 1.5rem; padding: 0.3rem 0 }

.praise strong {
  display: flex;
  align-items: center;
  gap: 0.5rem;
  color: var(--right);
  font-size: clamp(1.1rem, 2.4vw, 1.7rem);
}

.praise ul { display: flex; flex-wrap: wrap; gap: 0.25rem }

.praise li {
  display: flex;
  margin: 0;
  padding: 0.1em 0.5em;
  border-radius: 1em;
  background: #fff;
  font-size: clamp(0.74rem, 1.6vw, 1.1rem);
  font-weight: 600;
}

.praise .learned { background: var(--hi-vis) }

/* An ear credit is the blue end of its word's tag. */
.by-ear {
  display: flex;
  align-items: center;
  margin: -0.1em -0.5em -0.1em 0.3em;
  padding: 0 0.4em 0 0.2em;
  border-radius: 0 1em 1em 0;
  background: var(--primary);
  color: #fff;
}

.praise p {
  display: flex;
  align-items: center;
  gap: 0.3em;
  margin: 0;
  color: var(--primary-text);
  font-size: clamp(0.74rem, 1.6vw, 1.1rem);
  font-weight: 700;
}

@media (max-width: 48rem) {
  .word-card { flex: 1 }
}

@media (max-height: 33rem) and (orientation: landscape) {
  .coach {
    flex-direction: column;
    align-items: stretch;
    justify-content: safe center;
    gap: 0.5rem;
    margin: 0 -3px;
    padding: 3px;
    overflow: auto;
  }

  .word-card { --picture-width: 3.9rem; flex: none }
  .word-card strong { font-size: 1.05rem }
  .hint { font-size: 0.95rem }
  .praise strong { font-size: 1.05rem }
  .praise :is(li, p) { font-size: 0.74rem }
}
