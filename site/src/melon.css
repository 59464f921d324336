.melon { flex: none; max-width: 100% }
.melon path { fill: var(--color) }
.melon .pith { fill: #fdfbf0 }
.melon ellipse { fill: #22140f; opacity: 0.75 }

.mark { display: inline-block; flex: none; width: 0.7rem; height: 0.7rem; background: var(--color); clip-path: var(--shape); print-color-adjust: exact; forced-color-adjust: none }
.color-label { display: inline-flex; align-items: center; gap: 0.4rem; white-space: nowrap }
