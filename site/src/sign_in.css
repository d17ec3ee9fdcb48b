.sign-in { width: 100%; max-width: 24rem; margin-inline: auto }
fieldset[name=code] { display: contents }

.sign-in-again { width: 26rem; border: 0; background: none; box-shadow: none }
.sign-in-again[open] { display: grid; gap: 1rem }
.sign-in-again > .row { order: -1 }
.sign-in-again::backdrop { background: var(--background) }
