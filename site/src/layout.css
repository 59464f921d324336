.brand :global(.melon) { width: 2rem; height: 1rem }
.account { flex-wrap: nowrap }
.account a:first-child { display: flex; align-items: center; gap: 0.5rem; min-width: 0; color: inherit; text-decoration: none }
.account .wide-only { overflow: hidden; text-overflow: ellipsis; white-space: nowrap }

nav a { position: relative }
.waiting { position: absolute; inset-block-start: 0.4rem; inset-inline-end: 0.5rem; min-width: 1.2rem; border-radius: 1rem; background: #fdfbf0; color: var(--rind); font-size: 0.75rem; font-weight: 700; line-height: 1.2rem; text-align: center }
