@import "stet/look";

/* The look is a newspaper's puzzle page: blue ink on warm paper, under serif headings. */
@palette { color: #2f4b9b; gray: warm }

:root {
  --font-heading: "Iowan Old Style", Charter, "Palatino Linotype", Georgia, serif;
  --font-size: 15px;
  --background: light-dark(#fdfbf6, #171513);
}

/* Whatever is scrolled into view stops clear of the top bar, and of a phone's bottom bar. */
html { scroll-padding-block: 3.75rem .5rem }

@media (max-width: 48rem) {
  html { scroll-padding-bottom: 3.75rem }
}

h1 { font-size: clamp(1.6rem, 1.2rem + 1.6vw, 2.25rem); overflow-wrap: anywhere }
h2, h3 { font-family: var(--font-heading) }
h2 { font-size: 1.35rem }
.brand { font-family: var(--font-heading) }
.own-name { max-width: 10rem; overflow: hidden; text-overflow: ellipsis }

/* The small line above a heading. */
.kicker {
  color: var(--primary-text);
  font-size: .78rem;
  font-weight: 600;
  letter-spacing: .08em;
  text-transform: uppercase;
}

/* Each of a puzzle's lists has its own color, wherever it's shown. */
.list-0 { --list-tint: var(--secondary); --list-ink: var(--foreground) }
.list-1 { --list-tint: var(--tint-1); --list-ink: var(--ink-1) }
.list-2 { --list-tint: var(--tint-2); --list-ink: var(--ink-2) }
.list-3 { --list-tint: var(--tint-5); --list-ink: var(--ink-5) }

.scores tr:has(.me) { --row-background: var(--selected) }
.scores td.wrap { min-width: 0 }  /* It's the name that gives way, and never a number. */

@media (max-width: 40rem) {
  .scores :is(th, td) { padding-inline: .25rem }
}

/* Six columns don't fit on a phone, so each row's numbers get a line of their own, below the name. */
@media (max-width: 30rem) {
  .standings :is(table, thead, tbody) { display: block }
  .standings tr { display: flex; flex-wrap: wrap; padding-block: .25rem; border-bottom: 1px solid var(--border); background: var(--row-background) }
  .standings :is(th, td) { flex: 0 0 25%; min-width: 0; height: auto; padding-block: .1rem; border: 0; box-shadow: none }
  .standings :is(th, td):first-child { flex-basis: 3.5rem }
  .standings :is(th, td):nth-child(2) { flex-basis: calc(100% - 3.5rem); align-self: center }
}

/* A notice wraps, even within a long word that it quotes. */
.status { white-space: normal }
.form-error, .field-error, .autosave { overflow-wrap: anywhere }

.sign-in { width: 100%; max-width: 24rem; margin-inline: auto }
.signed-out { visibility: hidden }
.sign-in-again { width: 26rem; border: 0; background: none; box-shadow: none }
.sign-in-again[open] { display: grid; gap: 1rem }
.sign-in-again > .row { order: -1 }
.sign-in-again::backdrop { background: var(--background) }
fieldset[name=code] { display: contents }

/* The forms for puzzles and themes. */
main.composer { max-width: 76rem }
.composer > form { gap: 1.5rem; max-width: none; margin-top: 1.5rem }

/* The preview is sticky, and slides over anything below it in its parent. So keep the buttons out of this. */
.recipe {
  display: grid;
  grid-template-columns: repeat(auto-fit, minmax(min(24rem, 100%), 1fr));
  gap: 1.5rem 2.5rem;
  align-items: start;
}

.recipe .choices { --gap: .75rem; --column-width: 11rem }
.autosave:empty { display: none }
.autosave button + button { margin-inline-start: .5rem }

.theme-menu { max-width: min(28rem, 100vw - 2rem) }
.theme-menu [role=menu] { overscroll-behavior: contain }
.theme-menu span { display: grid; padding-block: .35rem; white-space: normal; overflow-wrap: anywhere }
.theme-menu small { overflow: hidden; text-overflow: ellipsis; white-space: nowrap }

/* A title may be one long word, which would push a row's buttons out of sight. */
:is(.schedule, .themes, .rotation) td.wrap, dialog.confirm { overflow-wrap: anywhere }

@media (max-width: 40rem) {
  .themes td { flex-basis: 100% }
  .themes td:last-child { order: 9 }
}
