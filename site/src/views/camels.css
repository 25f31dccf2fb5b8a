svg { width: 100%; border-radius: 14px; box-shadow: 0 8px 20px -10px #3a1f0999 }

.grass, .cloud { fill: none; stroke-linecap: round }
.grass { stroke: #d2b06c; stroke-width: 1.5 }
.cloud { stroke: #fffb; stroke-width: 2 }
.sun { stroke: #fff6dc55; stroke-width: 0; transition: stroke-width 2s }
.nursing .sun { stroke-width: 40 }
