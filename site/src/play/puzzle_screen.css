main { max-width: 76rem }
.heading { --gap: .4rem; margin-bottom: 1.5rem; overflow-wrap: anywhere }

/* The clues sit beside the grid where there's room, and above it where there isn't. */
.desk { display: flex; flex-wrap: wrap; gap: 1.5rem 2.5rem; align-items: start }
.reading { flex: 999 1 20rem; min-width: 0 }
.working { flex: 1 1 min-content; min-width: min(28rem, 100%) }

/* In a wide window the hint goes above the clues, level with the grid. hint_panel.stet has this width too. */
@media (min-width: 1200px) {
  .desk { flex-wrap: nowrap }
  .working { flex-shrink: 0 }
  .reading :global(#hint) { order: -1 }

  /* As a hint comes and goes, it's the grid that should hold still, and not the clues below it. */
  .reading { overflow-anchor: none }
}
