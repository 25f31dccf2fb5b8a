/* The slate is square, so this width leaves room in the window for it and its ledge. */
.wood { max-width: calc(max(100svh, 320px) - var(--ledge-height)); margin-inline: auto }

.face:focus-visible { outline: 3px solid #ffe2a0; outline-offset: 2px }

/* With this on a layer of its own, the chalk's costly filter isn't redrawn as the bow moves. */
#bowing {
  position: absolute;
  inset: 0;
  cursor: crosshair;
  touch-action: pinch-zoom;
  will-change: transform;
}

.guides { opacity: 0; transition: opacity 0.3s }
.guides.shown { opacity: 1 }
.hovered { opacity: 0.6 }

/* This slate is larger than the cousin's, and its colors have to be told apart while it's dimmed. */
#pointer { --boldness: 0.55 }

/* The Bow buttons have to fit a small slate's ledge, and come into view when it takes the focus. */
@media (max-width: 20rem), (max-height: 30rem) {
  button { padding-inline: 0.4rem; font-size: 0.92rem }
  .face { scroll-margin-bottom: var(--ledge-height) }
}
