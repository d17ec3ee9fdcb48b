.list-card { --gap: .6rem; padding: .9rem; border-inline-start: 4px solid var(--list-ink) }
.list-head { flex-wrap: nowrap }
.list-head input { flex: 1; min-width: 0; font-weight: 600 }
.wordings { --gap: .6rem; --column-width: 12rem }
.list-head input::placeholder { font-weight: 400 }
