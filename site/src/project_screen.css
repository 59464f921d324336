.latest { display: flex; flex-wrap: wrap; align-items: center; gap: 1rem 2rem; padding-bottom: 0.5rem }
.latest > div { display: grid; flex: 1 1 18rem; gap: 0.35rem }
.latest h2, .latest p { margin: 0 }
.latest .row { gap: 1.5rem }
.latest .row > span { display: inline-flex; gap: 0.5rem }

.people { gap: 0.75rem 1.5rem; padding: 0; list-style: none }
.people li { display: flex; align-items: center; gap: 0.5rem; margin: 0 }

.roster { white-space: normal }
.roster p { margin: 0.25rem 0 0 }
