p { max-width: 46rem; margin: 0 0 1rem }

.tools,
form { display: flex; flex-wrap: wrap; align-items: end; gap: 0.75rem 1.5rem }

form { gap: 0.5rem; margin: 0 }
form > * { align-self: end; margin: 0 }
h2 { margin: 0 }

header {
  display: flex;
  flex-wrap: wrap;
  align-items: center;
  justify-content: space-between;
  margin: 1.75rem 0 0.75rem;
}

.hints {
  display: grid;
  grid-template-columns: repeat(auto-fill, minmax(15rem, 1fr));
  gap: 1rem 1.5rem;
}

.hint-field {
  --picture-width: 4.6rem;
  display: flex;
  align-items: end;
  gap: 0.6rem;
}

.hint-field label { flex: 1; min-width: 0; font-weight: 600 }
.hint-field input { width: 100%; font-size: 1rem }
