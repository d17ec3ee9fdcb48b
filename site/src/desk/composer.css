main.composer { max-width: 76rem }
.composer > form { gap: 1.5rem; max-width: none; margin-top: 1.5rem }

/* The preview is sticky, and slides over anything below it in its parent. So keep the buttons out of this. */
.recipe {
  display: grid;
  grid-template-columns: repeat(auto-fit, minmax(min(24rem, 100%), 1fr));
  gap: 1.5rem 2.5rem;
  align-items: start;
}

.autosave { overflow-wrap: anywhere }
.autosave:empty { display: none }
.autosave :global(button + button) { margin-inline-start: .5rem }
