path, circle { fill: none; stroke-linecap: round }

.mirrors { stroke: #fff4; stroke-dasharray: 2 7; stroke-width: 1.5 }
.gap { stroke: #fff6; stroke-width: 2 }
.gap.blocking { stroke: #ff5c47; stroke-width: 3.5 }

.ring path { stroke: white; stroke-width: 0.13 }
.rim { stroke: #bfe9ff; stroke-width: 0.08 }
.twin .rim { stroke-dasharray: 0.226; stroke-linecap: butt }
.aimed .rim { fill: #1b2124e6 }

/* This keeps a ring in sight on the calf's white line. */
.halo { stroke: #12171ad9; stroke-width: 0.22 }
