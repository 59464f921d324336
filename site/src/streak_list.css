.streaks { display: flex; flex-wrap: wrap; align-items: baseline; gap: 0.15rem 0.4rem; margin-top: 0.35rem }
.streaks > span { font-size: 0.8rem; font-weight: 400 }
.streaks ul { --gap: 0.3rem; margin: 0; padding: 0; list-style: none }
.streaks li { margin: 0 }
