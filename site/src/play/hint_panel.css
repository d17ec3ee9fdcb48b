.panel {
  --gap: .65rem;
  padding: .85rem;
  border: 1px solid var(--border);
  border-radius: var(--radius);
  background: var(--card);
}

.has-advice { border-color: var(--warning-mark); background: var(--warning-soft) }
.is-warning { border-color: var(--destructive); background: var(--destructive-soft) }

/* This keeps room for a hint, so that on a phone the grid below doesn't jump when one comes. */
.message { min-height: 3lh; line-height: 1.45; overflow-wrap: anywhere }

@media (max-width: 40rem) {
  .message { min-height: 6lh }
}

.has-advice button { border: 1px solid var(--input); background: var(--card) }
.small { margin-block: -.5rem }
