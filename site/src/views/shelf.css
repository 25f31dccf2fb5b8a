h2 { font-size: 1.6rem; font-style: italic; font-weight: 400 }
h3 { margin: 0.6rem 0 0; font-size: 1rem }
p { color: var(--soft-ink) }

ul {
  display: grid;
  grid-template-columns: repeat(auto-fit, min(14rem, 50% - 0.5rem));
  gap: 1.5rem 1rem;
  justify-content: center;
  margin: 1rem 0 0;
  padding: 0;
  outline: none;
  list-style: none;
}

li { margin: 0 }

.wood { padding: 7px 7px 0; border-radius: 12px }
.ledge { gap: 0.25rem; min-height: 2.9rem }
