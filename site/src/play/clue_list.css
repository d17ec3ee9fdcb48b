.clues { margin: 0; padding: 0; list-style: none; border-top: 2px solid var(--foreground) }
li { margin: 0; border-bottom: 1px solid var(--border) }

label {
  display: flex;
  gap: .5rem;
  align-items: baseline;
  width: 100%;
  padding: .55rem .6rem;
  font-size: 1rem;
  font-weight: 400;
  line-height: 1.4;
  cursor: pointer;
}

.clue { flex: 1 }
.clue, .notes { overflow-wrap: anywhere }
b { min-width: 1.25rem; color: var(--primary-text); font-family: var(--font-heading) }
input { flex: none; align-self: center }
.struck .clue { color: var(--muted-foreground); text-decoration: line-through }
.cited { background: var(--warning-soft); box-shadow: inset 3px 0 var(--warning-mark) }
.notes { --gap: .3rem; font-size: .85rem }
