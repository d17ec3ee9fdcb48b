.choices { --gap: .75rem; --column-width: 11rem }

:global(.theme-menu) { max-width: min(28rem, 100vw - 2rem) }
:global(.theme-menu [role=menu]) { overscroll-behavior: contain }
:global(.theme-menu) span { display: grid; padding-block: .35rem; white-space: normal; overflow-wrap: anywhere }
:global(.theme-menu) small { overflow: hidden; text-overflow: ellipsis; white-space: nowrap }
