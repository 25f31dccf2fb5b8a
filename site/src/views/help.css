article { display: grid; gap: 0.9rem }
header { display: flex; align-items: center; justify-content: space-between }
h2 { color: var(--red); font-size: 1.6rem }

ul { display: grid; grid: repeat(3, auto) / auto-flow 1fr; gap: 0.5rem 1rem; margin: 0; padding: 0 }
li { display: flex; align-items: center; justify-content: center; margin: 0 }
span { width: 3.2rem; font-style: italic; line-height: 1; text-align: center }

svg { width: 2.3rem; border-radius: 6px; background: #252d31 }
path { fill: none; stroke: #f8f4e8; stroke-width: 0.11; stroke-linecap: round }
