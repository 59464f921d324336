.welcome { display: grid; grid-template-columns: repeat(auto-fit, minmax(min(100%, 24rem), 1fr)); min-height: 100dvh }
.welcome > div { display: grid; align-content: center; gap: 1.25rem; padding: clamp(1.5rem, 6vw, 5rem) }
.pitch { background: var(--rind) }
.pitch h1 { margin: 0; font-size: clamp(2.2rem, 4.5vw, 3.6rem); line-height: 1.05 }
.pitch p { margin: 0; max-width: 28rem; font-size: 1.15rem; color: #cfe0d4 }
