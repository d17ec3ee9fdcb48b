/* The limits on a name's length and a cell's size keep the largest grid within a window 800px high. */
.scroller {
  --name-length: 9rem;
  overflow-x: auto;
  padding-bottom: 2px;
  scroll-padding-left: calc(var(--name-length) + 1rem);  /* so that a cell stops clear of the row names */
}

table {
  /* Cells shrink to fit a phone, but stay large enough to tap. Past that, the grid scrolls. */
  --cell: clamp(1.7rem, min((100vw - 7.5rem) / var(--columns), 30rem / var(--columns)), 2.9rem);
  --rule: 2px solid var(--foreground);
  width: auto;
  border: 0;
  border-collapse: collapse;
}

tr, tr:hover { border: 0; background: none }
th, td { height: auto; padding: 0; border: 0 }
th { background: var(--list-tint); color: var(--list-ink); font-size: .85rem; font-weight: 500; white-space: nowrap }
th span { display: inline-block; inline-size: max-content; max-inline-size: var(--name-length); line-height: 1; white-space: normal; overflow-wrap: anywhere; vertical-align: middle }
th.pointed { background: var(--list-ink); color: var(--list-tint) }
th[scope=row] { position: sticky; left: 0; z-index: 1; padding-inline: .5rem; text-align: end; vertical-align: middle }
thead td { position: sticky; left: 0; z-index: 1; background: var(--background) }  /* It hides a column's name as the row names hide its cells. */
th[scope=col] { padding-block: .5rem; text-align: center; vertical-align: bottom }
th[scope=col] span { writing-mode: vertical-rl; rotate: 180deg }
.list-name { padding-top: .4rem; font-size: .7rem; font-weight: 700; letter-spacing: .08em; text-align: center; text-transform: uppercase }

tbody td { border: 1px solid var(--border); background: var(--card) }
.block-top td { border-top: var(--rule) }
.block-bottom td { border-bottom: var(--rule) }
tbody td.block-left { border-left: var(--rule) }
tbody td.block-right { border-right: var(--rule) }

.cell {
  display: grid;
  place-items: center;
  width: 100%;
  min-width: var(--cell);
  height: var(--cell);
  min-height: 0;
  padding: 0;
  border-radius: 0;
  outline-offset: -3px;
  scroll-margin: 2px var(--cell);
  touch-action: manipulation;
}

.cell :global(svg) { width: 1.35rem; height: 1.35rem; stroke-width: 2.5 }
.mark-crossed_out { color: color-mix(in srgb, var(--muted-foreground) 65%, transparent) }
.mark-yes { background: var(--primary); color: var(--primary-foreground); outline-color: currentColor }
.mark-clashing { background: var(--destructive-fill); color: var(--destructive-foreground); outline-color: currentColor }

/* A hint highlights the marks that it builds on, and rings the cells that it's about. */
.given:not(.mark-yes) { background: color-mix(in srgb, var(--warning-mark) 28%, var(--card)); color: var(--foreground) }
.given.mark-yes { background: var(--warning); color: var(--warning-soft) }
.target { box-shadow: inset 0 0 0 3px var(--ring-color, var(--warning-mark)), inset 0 0 0 5px var(--card) }
.has-mistake { --ring-color: var(--destructive) }

@media (hover: hover) {
  .cell:is(.mark-blank, .mark-no, .mark-crossed_out):enabled:hover { background: var(--selected) }
}
