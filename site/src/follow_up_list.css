.follow-up { display: grid; gap: 0.25rem; padding: 0.75rem 1rem; border: 1px solid var(--border); border-radius: var(--radius) }
.follow-up > * { margin: 0 }
.follow-up :is(.muted, .stand) { font-size: 0.85rem }
.stand { font-weight: 600 }
