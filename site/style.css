@import "stet/look";

@palette { color: #16666f; gray: warm }

:root {
  --ink: #35302c;
  --hi-vis: #f5c518;
  --right: #17753a;
  --wrong: #b92b1b;
  --radius: 12px;
  --page-margin: max(0.75rem, (100vw - 68rem) / 2);
}

/* The one button on each screen that moves things on. */
:is(a, button).hi-vis {
  border: 2px solid var(--ink);
  background: var(--hi-vis);
  box-shadow: 0 4px 0 var(--ink);
  color: var(--ink);
  font-size: 1.3rem;
  font-weight: 700;
}

:is(a, button).hi-vis:active { translate: 0 3px; box-shadow: 0 1px 0 var(--ink) }

/* The drawings share one pen. */
.ink {
  stroke: var(--ink);
  stroke-width: 1.4;
  stroke-linejoin: round;
  stroke-linecap: round;
}

.ink.bold { stroke-width: 2 }
.ink .shadow { fill: #5a4015; fill-opacity: 0.22; stroke: none }
