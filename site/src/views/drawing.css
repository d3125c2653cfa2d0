.drawing { padding-top: 0.3rem; }
.stage { padding: 0; margin: 0; }

.scene {
  display: block;
  width: 100%;
  margin: 0 auto;
  padding-bottom: 2.5rem;
  font-size: 11px;
}

.hdmi { --tint: light-dark(#56637a, #a9b8d0); }
.optical { --tint: light-dark(#0c8a78, #45d6bd); }
.coaxial { --tint: light-dark(#c2650a, #ffa94d); }
.rca { --tint: light-dark(#b83280, #f78fc7); }
.component { --tint: light-dark(#4d8a0c, #a4dd5b); }
.picture { --tint: var(--picture); }
.sound { --tint: var(--sound); }
.lead.blamed { --tint: var(--bad); }

.lead, .tag, .device > *, .jack { transition: opacity 0.2s; }
.lead.dim, .tag.dim { opacity: 0.14; }
.device.dim > :not(.case, .blamed), .jack.dim { opacity: 0.35; }

.lead path { fill: none; stroke: var(--tint); stroke-width: 3; stroke-linecap: round; }
.plug { fill: var(--tint); }
.lead .casing { stroke: var(--panel); stroke-width: 8; }
.lead.dim .casing { stroke: none; }
.lead:has(.signal) .core { opacity: 0.3; stroke-width: 7; }
.lead .signal { stroke-width: 4; animation: flow 0.9s linear infinite; }
.lead .signal.picture { stroke-dasharray: 9 17; --phase: 0px; }
.lead .signal.sound { stroke-dasharray: 0 26; stroke-width: 6; --phase: 9px; }
.lead .signal { stroke-dashoffset: var(--phase); }
.lead .backward { animation-direction: reverse; }

@keyframes flow {
  from { stroke-dashoffset: calc(var(--phase) + 26px); }
}

@media (prefers-reduced-motion: reduce) {
  .lead .signal { animation: none; }
}

.tag { color: var(--primary-text); font-size: 10px; }
.tag text { fill: var(--muted-foreground); stroke: var(--panel); stroke-width: 4; stroke-linejoin: round; paint-order: stroke; }

.case { fill: light-dark(#fff, #242934); stroke: light-dark(#b8bfcc, #3d4556); }
.device.dim .case { fill: var(--panel); }
.device.blamed .case { stroke: var(--bad); stroke-width: 1.5; }
.device { cursor: pointer; }
.device:hover .case { stroke: var(--primary); }
.device line { stroke: light-dark(#e1e4ea, #333a49); }
.badge-icon { color: var(--primary-text); }
.name { fill: var(--foreground); font-size: 13px; font-weight: 600; }

.jack path { fill: var(--panel); stroke: var(--tint); stroke-width: 1.5; }
.jack text { fill: var(--muted-foreground); dominant-baseline: central; }
.jack .outgoing { text-anchor: end; }
.plugged path { fill: var(--tint); }
.plugged text { fill: var(--foreground); }
.halo { fill: none; }
.jack.blamed .halo { fill: color-mix(in srgb, var(--bad) 25%, transparent); stroke: var(--bad); }
.jack.blamed text { fill: var(--bad); }

.legend { display: flex; flex-wrap: wrap; gap: 0.3rem 1.1rem; font-size: 0.8rem; }
.legend li { display: flex; align-items: center; gap: 0.4rem; }
.legend li::before { content: ""; width: 1rem; border: 2px solid var(--tint); border-radius: 1rem; }
.legend .sound::before { width: 0; border-width: 3px; }
.legend .ring::before { width: 0.8rem; height: 0.8rem; border: 1px solid var(--bad); }

@media print {
  .drawing :global(button) { display: none; }
}
