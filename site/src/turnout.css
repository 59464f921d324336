.meter { display: inline-flex; align-items: center; gap: 0.6rem }
.seeds { display: inline-flex; gap: 0.3rem }
i { width: 0.6rem; height: 0.6rem; border: 1px solid var(--input); border-radius: 0 50% 50%; rotate: 45deg }
.filled { border-color: var(--foreground); background: var(--foreground) }
