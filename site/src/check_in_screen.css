section { margin-top: 0.5rem }
h2, h3 { margin: 0 }
.replies { padding-top: 0.75rem; border-top: 1px solid var(--border) }

.sealed { display: flex; flex-wrap: wrap; align-items: center; gap: 0.85rem; padding: 1rem; border-radius: var(--radius); background: var(--muted) }
.sealed > div { display: grid; flex: 1 1 12rem }
