@import "stet/look";

/* The red of a ger's painted door. */
@palette { color: #a63d24; gray: warm }

:root {
  --font-sans: "Iowan Old Style", "Palatino Linotype", Palatino, Georgia, "Liberation Serif", serif;
  --font-heading: var(--font-sans);
  --font-size: 16px;
  --radius: 10px;
  --ledge-height: 3.25rem;
  --ink: #38251a;
  --soft-ink: #664a35;
  --felt: #fcf5e4;
  --seam: #cfb283;
  --red: #a63d24;
  --wood: linear-gradient(135deg, #8f5c32, #74451f 45%, #87552c 70%, #683d1b);
}

body {
  min-height: 100dvh;
  color: var(--ink);
  background: linear-gradient(#f7ecd3, #f0dcb4 45rem, #e9d0a2);
}

main {
  color: inherit;
  background: none;
  max-width: 96rem;
  margin-inline: auto;
  padding: 1.5rem clamp(0.5rem, 2vw, 2rem) 3rem;
}

h1, h2, p { margin: 0 }
svg { display: block }
dialog { background: var(--felt) }

button:not(.plain, .ghost, .primary) {
  color: var(--ink);
  background: var(--felt);
  box-shadow: 0 0 0 1px #74451f40, 0 1px 2px #74451f40;
}

button:not(.plain, .primary, :disabled):hover { background: #fffdf7 }

/* Every slate is a stone in a wooden frame, which may have a ledge along the bottom. */
.wood {
  position: relative;
  padding: clamp(6px, 1.1vw, 14px);
  padding-bottom: 0;
  border-radius: 16px;
  background: var(--wood);
  box-shadow: inset 0 1px 0 #ffffff55, inset 0 -2px 0 #0004, 0 14px 30px -10px #3a1f0999;
  user-select: none;
}

.stone {
  position: relative;
  overflow: hidden;
  border-radius: 6px;
  box-shadow: 0 0 0 2px #3c220e;
}

.stone > svg { width: 100%; height: auto }

.ledge {
  display: flex;
  gap: 0.5rem;
  align-items: center;
  justify-content: center;
  min-height: var(--ledge-height);
  color: #fff3da;
}

.ledge > :is(p, span) { font-style: italic }
