.shade { fill: #14191c; opacity: calc(0.55 * var(--boldness, 1)) }

.ring { fill: none }

/* No chalk has this color, and the halo parts it from the chalk that it lies on. */
.rim { stroke: #1ff8ff; stroke-width: calc(12.5px * var(--boldness, 1)) }
.halo { stroke: #0b0e10; stroke-width: calc(21px * var(--boldness, 1)) }
.twin .rim { stroke-dasharray: 0.7 0.3 }

.arrow {
  fill: #1ff8ff;
  stroke: #0b0e10;
  stroke-width: 0.17;
  stroke-linejoin: round;
  paint-order: stroke;
}
