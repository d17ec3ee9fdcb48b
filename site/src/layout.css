.brand { font-family: var(--font-heading) }
.own-name { max-width: 10rem; overflow: hidden; text-overflow: ellipsis }
.signed-out { visibility: hidden }
