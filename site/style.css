@import "stet/look";

@palette { color: #16666f; gray: warm }

:root {
  --ink: #35302c;
  --hi-vis: #f5c518;
  --radius: 12px;
}

/* The drawings share one pen. */
.ink {
  stroke: var(--ink);
  stroke-width: 1.4;
  stroke-linejoin: round;
  stroke-linecap: round;
}

.ink.bold { stroke-width: 2 }
.ink .shadow { fill: #5a4015; fill-opacity: 0.22; stroke: none }
