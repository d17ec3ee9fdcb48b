/* Six columns don't fit on a phone, so each row's numbers get a line of their own, below the name. */
@media (max-width: 30rem) {
  .standings :global(:is(table, thead, tbody)) { display: block }
  .standings :global(tr) { display: flex; flex-wrap: wrap; padding-block: .25rem; border-bottom: 1px solid var(--border); background: var(--row-background) }
  .standings :global(:is(th, td)) { flex: 0 0 25%; min-width: 0; height: auto; padding-block: .1rem; border: 0; box-shadow: none }
  .standings :global(:is(th, td):first-child) { flex-basis: 3.5rem }
  .standings :global(:is(th, td):nth-child(2)) { flex-basis: calc(100% - 3.5rem); align-self: center }
}
