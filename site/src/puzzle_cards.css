.cards { display: grid; grid-template-columns: repeat(auto-fill, minmax(min(14rem, 100%), 1fr)); gap: 1rem }
.card { --gap: .35rem; color: inherit; text-decoration: none }
.card:hover { border-color: var(--primary) }
.card .badge { width: fit-content; margin-top: .5rem }
h3 { font-size: 1.25rem; overflow-wrap: anywhere }
.tags { --gap: .4rem }
.tag { padding: .2rem .7rem; border-radius: 1rem; background: var(--list-tint); color: var(--list-ink); font-weight: 500 }
