.sea { overflow: hidden; border-radius: var(--radius) }
.map { display: block; width: 100%; min-height: 20rem; max-height: 72vh; background: var(--card) }

.color-0 { color: light-dark(#8a817a, #9c948d) }
.color-1 { color: light-dark(#2f855a, #68c794) }
.color-2 { color: light-dark(#2b6cb0, #7cb4ee) }
.color-3 { color: light-dark(#b7791f, #ecc05f) }
.color-4 { color: light-dark(#805ad5, #b9a0f2) }
.color-5 { color: light-dark(#c2357f, #f08dbf) }
.color-6 { color: light-dark(#0e94a8, #63d3e3) }
.color-7 { color: light-dark(#7b8a14, #c3d35c) }
.color-8 { color: light-dark(#8a5a3c, #d1a382) }

path { fill: none; stroke: currentColor; stroke-linecap: round; stroke-linejoin: round }
.island { stroke-width: 76; opacity: 0.13 }
.tie { stroke-width: 1.6; opacity: 0.55 }
.bridge { stroke: var(--primary-text); stroke-width: 1.4; opacity: 0.35 }
.bridge.fresh { stroke-width: 2.4; opacity: 0.9 }
.route { stroke: var(--foreground); stroke-width: 3.5 }
.dot { cursor: pointer }
.dot circle { fill: currentColor; stroke: var(--card); stroke-width: 2.5 }
.dot:is(.me, .picked, :hover) circle { stroke: var(--foreground) }
.dot:is(.me, .picked) text { font-weight: 700 }
.tracing .dot:not(.me, .picked, :hover) { opacity: 0.4 }
.map.tracing :is(.tie, .bridge) { opacity: 0.18 }

.dot text {
  fill: var(--foreground);
  stroke: var(--card);
  stroke-width: 3;
  stroke-opacity: 0.75;
  stroke-linejoin: round;
  paint-order: stroke;
  font-size: 13px;
  text-anchor: middle;
}

/* A phone, whichever way it's held. The padding keeps names from under the zoom buttons. */
@media (width < 40rem) or (height < 30rem) {
  .sea { margin-inline: -0.9rem }
  .map { max-height: none; padding-bottom: 2rem }
  .dot text { font-size: 17px }
}

@media (prefers-reduced-motion: no-preference) {
  .island, .tie, .dot { transition: color 0.6s 0.4s }
  .bridge { stroke-dasharray: 1; animation: build 0.6s ease-out }
}

@keyframes build { from { stroke-dashoffset: 1 } }
