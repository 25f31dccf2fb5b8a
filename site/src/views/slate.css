.face:focus-visible { outline: 3px solid #ffe2a0; outline-offset: 2px }

/* With this on a layer of its own, the chalk's costly filter isn't redrawn as the bow moves. */
#bowing {
  position: absolute;
  inset: 0;
  cursor: crosshair;
  touch-action: pinch-zoom;
  will-change: transform;
}

.guides { opacity: 0; transition: opacity 0.3s }
.guides.shown { opacity: 1 }
.hovered { opacity: 0.6 }

/* This slate is larger than the cousin's, and its colors have to be told apart while it's dimmed. */
#pointer { --boldness: 0.55 }
