.place { display: inline-grid; place-items: center; min-width: 1.6rem; height: 1.6rem; border-radius: 1rem; font-weight: 600 }
.first { background: var(--warning-soft); color: var(--warning); box-shadow: inset 0 0 0 1px var(--warning-mark) }
.player { display: inline-flex; gap: .5rem; align-items: center; vertical-align: middle; white-space: normal; overflow-wrap: anywhere }
.me { font-weight: 600 }
