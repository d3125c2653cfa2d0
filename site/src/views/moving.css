.panel { --gap: 0.5rem; overflow-wrap: anywhere; }
.count { font-weight: 600; }
ol { margin: 0; }
.outdated { visibility: hidden; }
.caveat { color: var(--doubt); font-size: 0.85rem; }
