main { max-width: 76rem }

form {
  display: grid;
  grid-template-columns: repeat(auto-fit, minmax(min(24rem, 100%), 1fr));
  gap: 1.5rem 2.5rem;
  align-items: start;
  max-width: none;
  margin-top: 1.5rem;
}

footer, .autosave, form :global(.form-error) { grid-column: 1 / -1 }
.autosave:empty { display: none }
.choices { --gap: .75rem; --column-width: 11rem }
