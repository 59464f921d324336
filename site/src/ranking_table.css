.title { display: flex; align-items: center; gap: 0.85rem; min-width: 15rem; padding-block: 0.45rem }
.title a { color: inherit; font-size: 1.05rem; font-weight: 600; text-decoration: none; overflow-wrap: anywhere }
.title a:hover { text-decoration: underline }
.title small { display: block; font-weight: 400 }
.rank { min-width: 1.2rem; color: var(--muted-foreground); font: 1.3rem var(--font-heading); text-align: end }
.run strong { color: var(--destructive); font: 700 1.25rem var(--font-heading) }
.unanswered { margin-block: 0.3rem; background: var(--foreground); color: var(--background) }

.strip { display: inline-flex; vertical-align: middle }
.strip > span { display: grid; gap: 0.35rem; padding: 0.4rem 0.24rem }
.strip .rosy { background: var(--rosy) }

/* Between a phone's cards and a full-width table, there's no room for the strip. */
@media (min-width: 44rem) and (max-width: 77rem) {
  .ranking :global(tr > :nth-child(5)) { display: none }
}
