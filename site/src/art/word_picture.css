.word-picture {
  display: grid;
  flex: none;
  place-items: center;
  width: var(--picture-width, 5rem);
  aspect-ratio: 4 / 3;
  overflow: hidden;
  border-radius: 8px;
  background: #fbf3df;
  color: #d9620a;
}

.word-picture > svg { width: 100% }
.word-picture > :global(svg:not([viewBox="0 0 80 60"])[stroke]) { width: 50%; height: auto }
