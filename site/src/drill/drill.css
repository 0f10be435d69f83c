.drill {
  display: grid;
  grid-template: auto minmax(15rem, 1fr) auto / minmax(0, 1fr);
  min-height: 0;
}

.stage { position: relative }
.stage > :global(svg) { position: absolute; inset: 0 }

/* Its height is fixed, so that the yard doesn't shift under a finger when the advice changes. */
footer {
  --height: 6.25rem;
  display: flex;
  align-items: center;
  gap: 1rem;
  height: var(--height);
  min-height: var(--height);
  padding: 0 var(--page-margin);
  border-top: 2px solid var(--ink);
  background: #fff;
}

/* Once the scene is done, it may grow to fit the praise. */
footer.done { height: auto; background: #e2f5e6 }

.controls { display: flex; gap: 0.6rem }

button { height: 3.75rem; padding: 0 1.1rem }
button.hi-vis { min-width: 9.5rem }
button.next { background: var(--right); color: #fff }

@media (max-width: 48rem) {
  footer { --height: 9.25rem; flex-direction: column; align-items: stretch; gap: 0; padding-bottom: 0.75rem }
  button { height: 2.9rem; padding: 0 0.75rem }
  button.hi-vis { flex: 1; min-width: 0 }
}

/* On a phone that's held sideways, the strip is a column beside the yard. */
@media (max-height: 33rem) and (orientation: landscape) {
  .drill { grid-template: auto minmax(11rem, 1fr) / minmax(0, 1fr) 14rem }
  .drill > :global(.sentence) { grid-column: 1 / -1 }

  footer,
  footer.done {
    flex-direction: column;
    align-items: stretch;
    gap: 0.25rem;
    height: 0;
    min-height: 100%;
    padding: 0.3rem 0.6rem 0.7rem;
    border-left: 2px solid var(--ink);
  }

  .controls { flex-wrap: wrap; gap: 0.4rem }
  button { flex: 1 1 auto; height: 2.5rem; padding: 0 0.5rem }
  button.hi-vis { flex: 1 1 auto; min-width: 0; font-size: 1.1rem }
}
