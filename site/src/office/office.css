.office {
  display: grid;
  grid-template-columns: minmax(0, 1fr);
  align-content: start;
  gap: 1.25rem;
  padding: 1.5rem var(--page-margin) 3rem;
  background: var(--background);
}
