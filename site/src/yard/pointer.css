.pointer { pointer-events: none }

.trail {
  fill: none;
  stroke: var(--ink);
  stroke-width: 3.5;
  stroke-dasharray: 0.1 9;
  stroke-linecap: round;
}

.carrier { translate: var(--to-x) var(--to-y) }

@media (prefers-reduced-motion: no-preference) {
  .carrier { animation: carry 2.4s ease-in-out infinite }
}

@keyframes carry {
  0%, 15% { translate: var(--from-x) var(--from-y) }
  70%, 88% { translate: var(--to-x) var(--to-y); opacity: 1 }
  100% { opacity: 0 }
}
