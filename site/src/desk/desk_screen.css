/* A title may be one long word, which would push a row's buttons out of sight. This is for all three tables. */
main :global(td.wrap) { overflow-wrap: anywhere }
