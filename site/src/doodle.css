.doodle {
  display: grid;
  grid-template: repeat(4, 2.4rem) / repeat(4, 2.4rem);
  gap: 1px;
  width: max-content;
  margin: .75rem;
  border: 2px solid var(--foreground);
  background: var(--border);
  color: var(--muted-foreground);
  rotate: -4deg;
}

span { display: grid; place-items: center; background: var(--card) }
.yes { background: var(--primary); color: var(--primary-foreground) }
