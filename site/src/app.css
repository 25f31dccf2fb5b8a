main {
  display: grid;
  grid-template:
    "header work aside" auto
    "camels work aside" 1fr
    "shelf shelf shelf" auto
    / minmax(16rem, 24rem) min(clamp(28rem, 100dvh - 11.5rem, 50rem), 47vw) minmax(15rem, 19rem);
  gap: 1rem clamp(1rem, 2vw, 2.5rem);
  justify-content: center;
}

header { grid-area: header }
.camels { grid-area: camels }
#work { grid-area: work }
aside { display: flex; flex-direction: column; gap: 0.75rem; grid-area: aside }

/* The band along the top is the hammer pattern that edges Mongolian felt and furniture. */
.shelf {
  grid-area: shelf;
  margin-top: 0.75rem;
  padding-top: 2.25rem;
  background: url(/fret.svg) top / 26px round no-repeat;
  text-align: center;
}

h1 { color: var(--red); font-size: 2.9rem; line-height: 1; letter-spacing: -0.02em }
h1 span {
  display: block;
  color: var(--ink);
  font-size: 0.68em;
  font-style: italic;
  font-weight: 400;
}
header p { margin-top: 0.75rem; color: var(--soft-ink); font-size: 1.05rem; line-height: 1.45 }

b { padding: 0 0.35em; border-radius: 4px; background: #252d31 }
.ochre { color: #e9a93f }
.white { color: #f8f4e8 }

.tally {
  display: grid;
  grid-template-columns: 1fr 1.3fr 1fr;
  margin: 0.75rem 0;
  text-align: center;
}
.tally div { display: flex; flex-direction: column-reverse }
.tally div + div { border-left: 1px solid var(--seam) }
.tally dt { color: var(--soft-ink); font-size: 0.95rem; font-weight: 400 }
.tally dd {
  margin: 0;
  font-size: 2.1rem;
  font-weight: 700;
  line-height: 1.1;
  font-variant-numeric: lining-nums;
}

#news {
  min-height: 3em;
  margin-top: 0.75rem;
  font-size: 1.1rem;
  font-style: italic;
  line-height: 1.4;
  text-align: center;
  text-wrap: balance;
}

.extras { display: flex; gap: 0.5rem; justify-content: center }

@media (max-width: 68rem) {
  main {
    grid-template:
      "header header" auto
      "work camels" auto
      "aside aside" auto
      "shelf shelf" auto
      / minmax(0, 38rem) minmax(16rem, 30%);
  }

  aside {
    display: grid;
    grid-template: 1fr 1fr / 18rem minmax(0, 22rem);
    column-gap: 2rem;
    align-items: start;
    justify-content: center;
  }
  aside > :global(section) { grid-row: span 2 }
  aside > :global(fieldset:first-of-type) { align-self: end }
}

@media (max-width: 44rem) {
  main {
    grid-template: "header" "camels" "work" "aside" "shelf" / minmax(0, 32rem);
    gap: 0.6rem;
    padding-top: 0.75rem;
  }

  h1 { font-size: 1.8rem }
  h1 span { display: inline; font-size: 0.85em }
  header p { margin-top: 0.3rem; font-size: 0.92rem; line-height: 1.3 }

  .camels { display: grid; grid-template-columns: 44% 1fr; column-gap: 0.4rem; align-items: center }
  .camels > :global(svg) { grid-row: span 2 }
  #news { min-height: 3.6em; margin: 0; font-size: 0.92rem; line-height: 1.2 }
  .tally { grid-template-columns: repeat(3, auto); margin: 0 }
  .tally dd { font-size: 1.5rem }
  .tally dt { font-size: 0.78rem }
  .extras { grid-column: span 2 }

  aside { display: flex; align-items: stretch; margin-top: 0.5rem }
  aside > :global(fieldset:first-of-type) { align-self: auto }
}
