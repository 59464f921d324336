fieldset { margin: 0 }
.tiles { display: grid; grid-template-columns: repeat(3, 1fr); gap: 0.5rem; width: 100% }

.tile { position: relative; display: grid; grid-template-columns: 1fr; justify-items: center; gap: 0.1rem; width: auto; padding: 1rem 0.25rem; border: 2px solid transparent; border-radius: var(--radius); background: color-mix(in srgb, var(--color) 11%, transparent); font-size: 1.05rem; font-weight: 600; cursor: pointer }
.tile:hover, .tile:has(:checked) { background: color-mix(in srgb, var(--color) 24%, transparent) }
.tile:has(:checked) { border-color: var(--foreground) }
.tile:has(:focus-visible) { outline: 2px solid var(--ring); outline-offset: 2px }
.tile small { grid-column: 1 }

/* The radio button covers its tile unseen, so it still takes clicks and keys. */
.tile input { position: absolute; inset: 0; width: 100%; height: 100%; margin: 0; opacity: 0; cursor: inherit }

.ticks { display: grid; grid-template-columns: repeat(auto-fill, minmax(max(8rem, 30%), 1fr)); gap: 0.6rem 0.5rem; width: 100% }
