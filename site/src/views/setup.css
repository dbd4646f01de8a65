.divisions { display: flex; flex-wrap: wrap; gap: 0.5rem }

.divisions button {
  display: grid;
  gap: 0.3rem;
  justify-items: center;
  padding: 0.6rem 1rem 0.4rem;
  border: 1px solid var(--border);
  border-radius: var(--radius);
}

.divisions button[aria-pressed="true"] {
  border-color: var(--primary-text);
  box-shadow: 0 0 0 1px var(--primary-text);
  color: var(--primary-text);
}

.diagram { display: grid; grid-template-columns: repeat(var(--columns), 1fr); gap: 2px; width: 2rem; height: 2.8rem }
.diagram.landscape { width: 2.8rem; height: 2rem }
.diagram span { background: currentColor; opacity: 0.35 }

.piles { display: flex; flex-wrap: wrap; gap: 0.3rem; margin: 0; padding: 0 }
.piles li { margin: 0; max-width: 100%; height: auto; white-space: normal }
