.slate {
  position: relative;
  padding: clamp(6px, 1.1vw, 14px);
  padding-bottom: 0;
  border-radius: 16px;
  background: var(--wood);
  box-shadow: inset 0 1px 0 #ffffff55, inset 0 -2px 0 #0004, 0 14px 30px -10px #3a1f0999;
  user-select: none;
}

.face {
  position: relative;
  overflow: hidden;
  border-radius: 6px;
  box-shadow: 0 0 0 2px #3c220e;
}

.face:focus-visible { outline: 3px solid #ffe2a0; outline-offset: 2px }

/* This gets a layer of its own, so that the chalk's costly filter isn't redrawn as the bow moves. */
#bowing {
  position: absolute;
  inset: 0;
  width: 100%;
  cursor: crosshair;
  touch-action: none;
  will-change: transform;
}

.guides { opacity: 0; transition: opacity 0.3s }
.guides.shown { opacity: 1 }
.hovered { opacity: 0.6 }

.ledge {
  display: flex;
  gap: 0.5rem;
  align-items: center;
  justify-content: center;
  min-height: 3.25rem;
  color: #fff3da;
}

.ledge p { font-size: 1.05rem; font-style: italic }
