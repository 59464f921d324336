.columns { --column-width: 14rem; --gap: 1rem }
.columns .stack { --gap: 0.6rem }
.reply { padding: 0.4rem 0.75rem; border: 2px solid transparent; border-radius: 2rem; background: var(--muted) }
.middle { border-color: var(--foreground) }
