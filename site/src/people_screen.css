.person { flex-basis: 20rem }  /* so that on a phone the buttons go below */
.address { font-family: ui-monospace, monospace; font-weight: 600 }
.address, .person-name, .rename-title { overflow-wrap: anywhere }

/* Accents can be piled high enough to cover the address. */
.person-name { overflow: hidden }
