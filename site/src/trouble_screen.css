.head-start { display: grid; grid-template-columns: 6.5rem clamp(8rem, 100vw - 54rem, 26rem); align-items: center }
.track { height: 1.25rem; border-inline-start: 2px solid var(--input) }
.bar { height: 100%; border-radius: 0 4px 4px 0; background: var(--color); print-color-adjust: exact }
