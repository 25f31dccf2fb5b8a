@import "stet/look";

/* The red of a ger's painted door. */
@palette { color: #a63d24; gray: warm }

:root {
  --font-sans: "Iowan Old Style", "Palatino Linotype", Palatino, Georgia, "Liberation Serif", serif;
  --font-heading: var(--font-sans);
  --font-size: 16px;
  --radius: 10px;
  --ink: #38251a;
  --soft-ink: #664a35;
  --felt: #fcf5e4;
  --seam: #cfb283;
  --red: #a63d24;
  --wood: linear-gradient(135deg, #8f5c32, #74451f 45%, #87552c 70%, #683d1b);
}

body {
  min-height: 100dvh;
  color: var(--ink);
  background: linear-gradient(#f7ecd3, #f0dcb4 45rem, #e9d0a2);
}

main {
  color: inherit;
  background: none;
  max-width: 96rem;
  margin-inline: auto;
  padding: 1.5rem clamp(0.5rem, 2vw, 2rem) 3rem;
}

h1, h2, p { margin: 0 }
svg { display: block }
