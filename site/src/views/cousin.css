.speaker { display: flex; gap: 0.4rem; align-items: end; min-height: 7.5rem }
.portrait { flex: none; width: 5rem }

#speech {
  flex: 1;
  margin-bottom: 0.6rem;
  padding: 0.6rem 0.7rem;
  border: 1px solid var(--seam);
  border-radius: 16px 16px 16px 2px;
  align-self: center;
  background: var(--felt);
  font-size: 1rem;
  line-height: 1.2;
}

.wood { padding: 7px 7px 0; border-radius: 12px }
.ledge { justify-content: space-between; min-height: 2.9rem; padding-inline: 3px }

#cousin-stroke { position: absolute; inset: 0; will-change: transform }

@media (max-width: 44rem) {
  section { display: grid; grid-template-columns: 1fr 64%; gap: 0.5rem; align-items: start }
  .speaker { flex-direction: column-reverse; gap: 0; align-self: end; align-items: start }
  #speech { flex: none; margin: 0; font-size: 0.92rem }
  .ledge { font-size: 0.9rem; line-height: 1 }
}
