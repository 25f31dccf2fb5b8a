.grandmother { position: relative; display: flex; gap: 0.75rem; align-items: center; margin-top: 0.5rem }
button { flex: none }

#grandmother { display: flex; flex: 1; gap: 0.3rem; align-items: center; min-height: 4.5rem }
.portrait { flex: none; width: 3.6rem }

#advice {
  padding: 0.6rem 0.7rem;
  border: 1px solid var(--seam);
  border-radius: 16px 16px 16px 2px;
  background: var(--felt);
  line-height: 1.2;
  text-wrap: balance;
}

@media (max-width: 44rem) {
  .grandmother { gap: 0.3rem; margin-top: 0.3rem }
  button { padding-inline: 0.5rem; font-size: 0.92rem }
  #grandmother { gap: 0.15rem; min-height: 3.6rem }
  .portrait { width: 2.8rem }
  #advice { padding: 0.2rem 0.5rem; font-size: 0.92rem; line-height: 1.1 }
}
