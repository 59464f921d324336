.streaks { --gap: 0.3rem; margin: 0.35rem 0 0; padding: 0; list-style: none }
.streaks li { margin: 0 }
