path, circle { fill: none; stroke-linecap: round }

.mirrors { stroke: #fff4; stroke-dasharray: 2 7; stroke-width: 1.5 }
.gap { stroke: #fff6; stroke-width: 2 }
.gap.blocking { stroke: #ff5c47; stroke-width: 3.5 }

.ring { stroke: white; stroke-width: 0.08 }
.ring circle { fill: #fff2 }
.ring path { stroke-width: 0.13 }
.ring.twin circle { stroke-dasharray: 0.1 0.18; stroke-width: 0.06 }
.ring.aimed circle { fill: #1b2124e6 }
