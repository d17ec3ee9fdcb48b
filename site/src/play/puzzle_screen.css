main { max-width: 76rem }
.heading { --gap: .4rem; margin-bottom: 1.5rem; overflow-wrap: anywhere }

/* The clues sit beside the grid where there's room, and above it where there isn't. */
.desk { display: flex; flex-wrap: wrap; gap: 1.5rem 2.5rem; align-items: start }
.reading { flex: 999 1 20rem; min-width: 0 }
.working { flex: 1 1 min-content; min-width: min(28rem, 100%) }
