.melon { flex: none; max-width: 100% }
.melon path { fill: var(--color) }
.melon .pith { fill: #fdfbf0 }
.melon .carried { fill-opacity: 0.4 }
.melon ellipse { fill: #22140f; opacity: 0.75 }

.mark { display: inline-block; flex: none; width: 0.7rem; height: 0.7rem; background: var(--color); clip-path: var(--shape); print-color-adjust: exact; forced-color-adjust: none }
.mark.carried::after { content: ""; display: block; height: 100%; scale: 0.5; background: var(--background); clip-path: var(--shape) }
.mark.carried[data-color=amber]::after { transform-origin: 50% 68% }
.color-label { display: inline-flex; align-items: center; gap: 0.4rem; white-space: nowrap }
