.shade { fill: #14191c; opacity: 0.55 }

.ring { fill: none }

/* No chalk has this color, and the halo parts it from the chalk that it lies on. */
.rim { stroke: #1ff8ff; stroke-width: 12.5 }
.halo { stroke: #0b0e10; stroke-width: 21 }
.twin .rim { stroke-dasharray: 0.7 0.3 }
