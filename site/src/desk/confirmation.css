.question { overflow-wrap: anywhere }
h2:focus { outline: none }
.ordering { --gap: .5rem; padding-inline-start: .9rem; border-inline-start: 4px solid var(--list-ink) }
ol { --gap: .35rem; margin: 0; padding: 0; list-style: none }
li { padding: .1rem .5rem; border-radius: var(--radius); background: var(--list-tint); color: var(--list-ink) }
.meaning { font-weight: 600 }
