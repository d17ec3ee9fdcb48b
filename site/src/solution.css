.solution li { display: grid; grid-template-columns: repeat(var(--lists), minmax(0, 1fr)); gap: .5rem; align-items: center; padding-block: .45rem; overflow-wrap: anywhere }
.solution span { padding: .25rem .6rem; border-radius: var(--radius); background: var(--list-tint); color: var(--list-ink) }
.walkthrough { display: grid; gap: .5rem; padding-inline-start: 2rem; line-height: 1.45 }
.walkthrough li::marker { color: var(--muted-foreground) }
