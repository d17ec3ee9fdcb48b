.preview { overflow-wrap: anywhere }
.preview-clues { display: grid; gap: .55rem; margin: 0; padding-inline-start: 1.75rem; font-size: 1rem; line-height: 1.4 }
.preview-clues li::marker { color: var(--primary-text); font-family: var(--font-heading); font-weight: 700 }
.problem { color: var(--foreground) }

/* The clues stay in view while the lists beside them are edited. */
@media (min-width: 56rem) {
  .preview { position: sticky; top: 4.5rem }
}
