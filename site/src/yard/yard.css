.yard {
  display: block;
  width: 100%;
  height: 100%;
  touch-action: none;
  user-select: none;
  -webkit-tap-highlight-color: transparent;
}

.landmark,
.dragged { pointer-events: none }

.dragged { filter: drop-shadow(0 10px 4px rgb(60 40 10 / 0.4)) }
