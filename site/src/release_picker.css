.releases { display: grid; grid-template-columns: repeat(6, 1fr); gap: .5rem }
.release {
  display: grid;
  grid-template-columns: auto 1fr;
  align-items: baseline;
  align-content: space-between;
  gap: 0 .5rem;
  padding: .5rem .75rem .7rem;
  border: 1px solid var(--border);
  border-radius: .75rem;
  background: var(--card);
  text-align: start;
}
.release:hover { border-color: var(--input) }
.release[aria-pressed=true] {
  border-color: var(--ring);
  box-shadow: inset 0 0 0 1px var(--ring);
  background: var(--selected);
}
.mean { justify-self: end; font-size: .8125rem; white-space: nowrap }
.note { grid-column: 1 / -1; font-size: .75rem; color: var(--muted-foreground) }
.customers { margin: -.25rem 0 0 }
.waits { grid-column: 1 / -1; display: flex; height: 9px; margin-top: .35rem }
.waits span { background: var(--service) }

@media (width < 64rem) { .releases { grid-template-columns: repeat(3, 1fr) } }
@media (width < 34rem) { .releases { grid-template-columns: repeat(2, 1fr) } }
