section { margin-top: 2rem }
h2 { margin-bottom: 0.75rem }

ol {
  display: grid;
  grid-template-columns: repeat(auto-fill, minmax(14rem, 1fr));
  gap: 0.6rem;
  margin: 0;
  padding: 0;
  list-style: none;
}

li {
  --picture-width: 4.25rem;
  display: flex;
  align-items: center;
  gap: 0.75rem;
  margin: 0;
  padding: 0.4rem;
  border: 1px solid var(--border);
  border-radius: var(--radius);
}

li > div { display: grid }
