.mother { --coat: #dc9a3c; --far: #b5752a; --wool: #74421d; --muzzle: #efc686; --neck: 27px }
.calf { --coat: #fbf6e9; --far: #d9cdb6; --wool: #e6d9bf; --muzzle: #ecd9c4; --neck: 15px }

#mother-head { filter: drop-shadow(0 1px 0.6px #74421d99) }

.coat { fill: var(--coat) }
.far { fill: var(--far) }
.wool { fill: var(--wool) }
.muzzle { fill: var(--muzzle) }
.shadow { fill: #3a1f0940 }

.neck, .mane, .snout, .tail, .leg, .crease, .stitch {
  fill: none;
  stroke: var(--coat);
  stroke-linecap: round;
  stroke-linejoin: round;
}

.neck { stroke-width: var(--neck) }
.snout { stroke-width: 20 }
.tail { stroke: var(--far); stroke-width: 4.5 }
.leg { stroke-width: 6 }
.far-leg { stroke: var(--far) }
.crease { stroke: #55331a; stroke-width: 1.5 }
.stitch { stroke: #f8e3b4; stroke-width: 1.6 }

/* A row of round dots, half hidden by the neck, makes its shaggy underside. */
.mane {
  stroke: var(--wool);
  stroke-width: 26;
  stroke-dasharray: 0 22 0 11 0 11 0 11 0 11 0 11 0 100;
}

.eye { animation: blink 5s infinite }
.calf .eye { animation-duration: 3.7s }
.lid, .nursing .eye { display: none }
.nursing .lid { display: inline }
.nursing .calf .tail { transform-origin: 28px 205px; animation: wag 0.3s 24 alternate ease-in-out }

@keyframes blink { 0%, 94%, 100% { scale: 1 } 97% { scale: 1 0.1 } }
@keyframes wag { to { rotate: -55deg } }

@media (prefers-reduced-motion: reduce) {
  .eye, .nursing .calf .tail { animation: none }
}
