.panel {
  --gap: .75rem;
  padding: .75rem;
  border: 1px solid var(--border);
  border-radius: var(--radius);
  background: var(--card);
}

/* A hint stays in view while the player looks at the cells that it's about. */
.has-advice { position: sticky; bottom: .75rem; z-index: 2; border-color: var(--warning-mark); background: var(--warning-soft) }
.is-warning { border-color: var(--destructive); background: var(--destructive-soft) }
.advice { font-size: 1rem; line-height: 1.45 }

/* The empty status is kept, since a screen reader only announces changes to one that's there. */
.panel:not(.has-advice) .advice { position: absolute }

/* A phone has its navigation along the bottom. */
@media (max-width: 48rem) {
  .has-advice { bottom: 4.25rem }
}
