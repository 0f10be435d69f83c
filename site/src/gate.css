.gate {
  display: grid;
  grid-template-columns: repeat(auto-fit, minmax(min(100%, 22rem), 1fr));
  align-content: center;
  align-items: center;
  gap: 2rem 4rem;
  padding: 1.5rem var(--page-margin) 2.5rem;
}

.welcome { display: grid; gap: 1.5rem }

h1 { font-size: clamp(1.9rem, 4.4vw, 3.2rem); font-weight: 800; line-height: 1.08 }
hgroup p { margin-top: 0.75rem; font-size: 1.15rem }

ul {
  display: grid;
  grid-template-columns: repeat(auto-fill, minmax(9.5rem, 1fr));
  gap: 0.6rem;
  margin: 0;
  padding: 0;
  list-style: none;
}

li { margin: 0 }

a {
  display: flex;
  align-items: center;
  gap: 0.6rem;
  height: 100%;
  padding: 0.6rem;
  border: 2px solid var(--ink);
  border-radius: var(--radius);
  background: #fff;
  color: inherit;
  text-decoration: none;
}

a:hover { background: #fff6d1 }
a > span:last-child { display: grid; line-height: 1.25; overflow-wrap: anywhere }

form { display: grid; grid-template-columns: 1fr 1fr; gap: 0.9rem; max-width: none }
form > :not(label) { grid-column: 1 / -1; margin: 0 }
form :global(:is(input, select)) { width: 100%; height: 3rem; background-color: #fff; font-size: 1.05rem }
button { width: 100%; height: 3.5rem }
