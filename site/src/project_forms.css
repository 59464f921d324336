.picker { --gap: 0.4rem }
.picker :global(#lead) { width: 100% }
.picker [aria-invalid] :global(input) { border-color: var(--destructive) }
