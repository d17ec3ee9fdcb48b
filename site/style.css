/* What several screens share. A view's own styles are in the .css file beside it. */
@import "stet/look";

/* The look is a newspaper's puzzle page: blue ink on warm paper, under serif headings. */
@palette { color: #2f4b9b; gray: warm }

:root {
  --font-heading: "Iowan Old Style", Charter, "Palatino Linotype", Georgia, serif;
  --font-size: 15px;
  --background: light-dark(#fdfbf6, #171513);
}

/* Whatever is scrolled into view stops clear of the top bar, and of a phone's bottom bar. */
html { scroll-padding-block: 3.75rem .5rem }

@media (max-width: 48rem) {
  html { scroll-padding-bottom: 3.75rem }
}

h1 { font-size: clamp(1.6rem, 1.2rem + 1.6vw, 2.25rem); overflow-wrap: anywhere }
h2, h3 { font-family: var(--font-heading) }
h2 { font-size: 1.35rem }

/* The small line above a heading. */
.kicker {
  color: var(--primary-text);
  font-size: .78rem;
  font-weight: 600;
  letter-spacing: .08em;
  text-transform: uppercase;
}

/* Each of a puzzle's lists has its own color, wherever it's shown. */
.list-0 { --list-tint: var(--secondary); --list-ink: var(--foreground) }
.list-1 { --list-tint: var(--tint-1); --list-ink: var(--ink-1) }
.list-2 { --list-tint: var(--tint-2); --list-ink: var(--ink-2) }
.list-3 { --list-tint: var(--tint-5); --list-ink: var(--ink-5) }

/* The scoreboards and the standings share these. */
.scores tr:has(.me) { --row-background: var(--selected) }
.scores td.wrap { min-width: 0 }  /* It's the name that gives way, and never a number. */

@media (max-width: 40rem) {
  .scores :is(th, td) { padding-inline: .25rem }
}

/* A notice wraps, even within a long word that it quotes. */
.status { white-space: normal }
.form-error, .field-error, dialog.confirm { overflow-wrap: anywhere }
