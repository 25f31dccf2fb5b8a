fieldset {
  display: flex;
  flex-flow: row nowrap;
  align-items: stretch;
  gap: 2px;
  min-width: 0;
  margin: 0;
  padding: 0;
  border: 0;
}

legend {
  margin: 0 0 0.2rem;
  padding: 0;
  color: var(--soft-ink);
  font-size: 0.78rem;
  letter-spacing: 0.12em;
  text-transform: uppercase;
}

button {
  display: flex;
  flex: 1;
  flex-direction: column;
  gap: 3px;
  align-items: center;
  justify-content: start;
  min-width: 0;
  padding: 6px 2px;
  border-radius: 8px;
  font-size: 0.85rem;
  line-height: 1.05;
  text-align: center;
  white-space: normal;
}

button:hover { background: var(--felt) }
button[aria-pressed="true"] { color: var(--felt); background: var(--red) }

svg { width: 2.1rem; fill: none; stroke: currentColor; stroke-linecap: round }
