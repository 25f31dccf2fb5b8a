.puff circle { fill: #fffaf0; opacity: 0; animation: puff 1s cubic-bezier(0.15, 0.6, 0.4, 1) }
.puff .cloud { filter: blur(9px); scale: 1.5 }

.race { animation: dim 0.25s, settle 0.7s forwards }
.race rect { fill: #252d31d0 }

.race path {
  fill: none;
  stroke-dasharray: 1 2;
  stroke-dashoffset: 1.01;
  animation: run linear forwards;
}

@keyframes puff { from { opacity: 1; scale: 0.3 } 60% { opacity: 0.75 } }
@keyframes dim { from { opacity: 0 } }
@keyframes settle { to { opacity: 0 } }
@keyframes run { to { stroke-dashoffset: 0 } }

@media (prefers-reduced-motion: reduce) {
  .puff, .race { display: none }
}
