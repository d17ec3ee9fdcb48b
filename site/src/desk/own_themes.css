@media (max-width: 40rem) {
  .themes :global(td) { flex-basis: 100% }
  .themes :global(td:last-child) { order: 9 }
}
