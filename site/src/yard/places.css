.patch,
.pile { outline: none }

.pile,
.piece { cursor: grab }

.reach,
.shelf { fill: transparent }

.chalk {
  fill: #fff;
  fill-opacity: 0.25;
  stroke: #a8803c;
  stroke-width: 2;
  stroke-dasharray: 8 7;
  stroke-linecap: round;
  transition: fill-opacity 0.15s;
}

.mat .chalk {
  fill: var(--hi-vis);
  fill-opacity: 0.4;
  stroke-width: 4;
  stroke-dasharray: 16 12;
}

:global(.holding) .patch { cursor: pointer }
:global(.holding) .chalk { fill-opacity: 0.55 }
:global(.done) :is(.pile, .piece) { cursor: default }

.patch.aimed .chalk,
.patch:focus-visible .chalk,
.pile:focus-visible .shelf {
  stroke: var(--primary);
  stroke-width: 4;
  stroke-dasharray: none;
}

/* A shadow shows that a piece lies on the ground, even when it's just behind a roof. */
.body {
  filter: drop-shadow(0 3px 0 rgb(70 45 10 / 0.25));
  transition: translate 0.12s;
}

.held .body {
  translate: 0 -7px;
  filter: drop-shadow(0 0 3px #fff) drop-shadow(0 0 5px var(--primary));
}

:global(.yard:has(.dragged)) .held .body { translate: none; filter: none; opacity: 0.2 }

@media (prefers-reduced-motion: no-preference) {
  .patch .body { animation: land 0.22s ease-in }
}

@keyframes land {
  from { transform: translateY(-14px) }
  75% { transform: translateY(2px) }
}
