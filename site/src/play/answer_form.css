.answer { margin-top: .75rem }

.picks {
  display: grid;
  grid-template-columns: fit-content(9rem) repeat(var(--lists), minmax(0, 1fr));
  gap: .4rem .5rem;
  align-items: center;
  overflow-wrap: anywhere;
}

select { width: 100%; min-width: 0; color: var(--muted-foreground) }
.picked { border-color: transparent; background-color: var(--list-tint); color: var(--list-ink) }
.shared { border-color: var(--destructive); background-color: var(--destructive-soft); color: var(--destructive) }
