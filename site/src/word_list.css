.word-list {
  display: grid;
  grid-template-columns: 16rem minmax(0, 1fr);
  align-items: start;
  gap: 2.5rem;
  padding: 1.5rem var(--page-margin) 3rem;
}

aside { position: sticky; top: 1.5rem; display: grid; gap: 1rem }
aside > div { display: grid; align-content: center; gap: 0.4rem }

/* In a low window the tower shrinks, to keep the switch and the way back in sight. */
aside > :global(svg) {
  width: clamp(6rem, (100dvh - 27rem) * 0.62, 100%);
  border: 2px solid var(--ink);
  border-radius: 16px;
}

h1 { overflow-wrap: anywhere }
p { margin: 0 }
.total { font-size: 1.1rem; font-weight: 700 }
.by-ear { display: flex; align-items: center; gap: 0.4rem; color: var(--primary-text) }
.listening { display: flex; align-items: center; gap: 0.5rem; min-height: 2.5rem }
a { height: 3rem; margin-top: 0.6rem }

.groups { display: grid; gap: 1.25rem }
h2 { margin: 0 0 0.5rem; font-size: 1.05rem }

ul {
  display: grid;
  grid-template-columns: repeat(auto-fill, minmax(5.6rem, 1fr));
  gap: 0.5rem;
  margin: 0;
  padding: 0;
  list-style: none;
}

li {
  --picture-width: 100%;
  display: flex;
  flex-direction: column;
  align-items: center;
  margin: 0;
  padding: 0.3rem;
  border: 2px solid #e2d8c3;
  border-radius: var(--radius);
  background: #fff;
  line-height: 1.25;
  text-align: center;
  overflow-wrap: anywhere;
}

/* A cover takes the picture's place, and stands up like the drill's buttons. */
.cover {
  width: 100%;
  height: auto;
  aspect-ratio: 10 / 7;
  margin-bottom: 4px;
  padding: 0;
  border: 2px solid var(--ink);
  border-radius: 8px;
  background: #bfe5f2;
  box-shadow: 0 4px 0 var(--ink);
  color: var(--ink);
}

.cover:hover { background: #e1f2f8 }
.cover:active { translate: 0 3px; box-shadow: 0 1px 0 var(--ink) }
.cover > :global(svg) { width: 2.25rem; height: 2.25rem }

strong { margin-top: 0.25rem }
.hint { color: var(--primary-text) }
small { margin-top: auto; padding-top: 0.25rem; font-weight: 600 }

.ear-credits {
  display: flex;
  align-items: center;
  gap: 0.25rem;
  margin-top: 0.2rem;
  padding: 0.1rem 0.5rem;
  border-radius: 1rem;
  background: #e1f2f8;
  color: var(--primary-text);
  font-size: 0.8rem;
  font-weight: 600;
  white-space: nowrap;
}

.ear-credits.known { background: var(--primary); color: #fff }

[data-standing="unmet"] {
  justify-content: center;
  min-height: 5.6rem;
  border-style: dashed;
  background: none;
  color: #a99d86;
}

[data-standing="learned"] { border-color: var(--right) }
[data-standing="learned"] small { color: var(--right) }
[data-standing="mixed_up"] { border-color: var(--wrong) }
[data-standing="mixed_up"] small { color: var(--wrong) }

@media (max-width: 48rem), (max-height: 33rem) {
  .word-list { grid-template-columns: minmax(0, 1fr); gap: 1.5rem }
  aside { position: static; grid-template-columns: 8rem minmax(0, 1fr) }
  aside > :global(svg) { width: 100% }
}
