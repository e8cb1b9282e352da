hgroup { flex: 1 1 10rem }
.hint { margin: 0; font-size: .8125rem }

.plan { border: 0; background: none }
.plan :global(td) { height: auto; padding-block: .125rem }
.plan :global(tr:has([aria-pressed=true])) { --row-background: var(--selected) }
.choose { width: 100%; padding: 0; text-align: start }
.buttons { display: flex; justify-content: end }
