.app {
  display: flex;
  flex-direction: column;
  min-height: 100dvh;
  background: #faf5e9;
}

.app > :global(main) { flex: 1 }

header {
  display: flex;
  align-items: center;
  gap: clamp(0.5rem, 1.5vw, 1rem);
  height: 3rem;
  padding: 0 var(--page-margin);
  background: var(--ink);
  color: #fff;
  white-space: nowrap;
}

a,
button {
  display: flex;
  align-items: center;
  gap: 0.4rem;
  height: 100%;
  color: inherit;
  font-weight: 600;
  text-decoration: none;
}

button { flex: none; justify-content: center; width: 2.25rem; background: none }
button > :global(svg) { width: 1.3rem; height: 1.3rem }

:is(a, button):hover { color: var(--hi-vis) }
:is(a, button):focus-visible { outline: 2px solid var(--hi-vis); outline-offset: -4px }

.brand { margin-right: auto; color: var(--hi-vis); font-size: 1.1rem; font-weight: 800 }
.brand > :global(svg) { width: 1.6rem; height: 1.6rem; padding: 0; background: none; color: inherit }
.name { min-width: 0 }
.name bdi { overflow: hidden; text-overflow: ellipsis }
.ear-score { display: flex; align-items: center; gap: 0.2rem }

progress { flex: none; width: 9rem; background: #625a53 }
progress::-webkit-progress-bar { background: #625a53 }
progress::-webkit-progress-value { background: var(--hi-vis) }
progress::-moz-progress-bar { background: var(--hi-vis) }

@media (max-width: 48rem) {
  header:has(.name) .brand span,
  progress { display: none }
}

@media (max-width: 28rem) {
  header:has(.name) { gap: 0.4rem; padding-right: 0.25rem; font-size: 0.8rem }
}

@media (max-height: 33rem) and (orientation: landscape) {
  header { height: 2.25rem }
}
