.picker { --gap: 0.4rem }
.picker > :global(input) { width: 100% }
