@import "stet/look";

@palette { color: #16666f; gray: warm }

:root {
  --ink: #35302c;
  --hi-vis: #f5c518;
  --right: #17753a;
  --wrong: #b92b1b;
  --radius: 12px;
  --page-margin: max(0.75rem, (100vw - 68rem) / 2);
}

.app {
  display: flex;
  flex-direction: column;
  min-height: 100dvh;
  background: #faf5e9;
}

.app > main { flex: 1 }

/* The drawings share one pen. */
.ink {
  stroke: var(--ink);
  stroke-width: 1.4;
  stroke-linejoin: round;
  stroke-linecap: round;
}

.ink.bold { stroke-width: 2 }
.ink .shadow { fill: #5a4015; fill-opacity: 0.22; stroke: none }
