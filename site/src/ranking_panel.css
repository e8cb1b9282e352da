.service { display: grid; grid-template-columns: 1fr; gap: 2px; width: 100%; min-height: 0; padding: 0; text-align: start }
.outside { font-size: .75rem }
.track { height: 7px }

.ranking { border: 0; background: none }
.ranking :global(td) { height: auto; padding-block: .35rem }
.ranking :global(td:first-child) { width: 100% }
.ranking :global(tr:has([aria-pressed=true])) { --row-background: var(--selected) }

/* A total can't be chosen, so it doesn't light up under the pointer. */
.ranking .total { --row-background: transparent }
.ranking .total > * { height: auto; padding-block: .5rem; border-bottom: 0; box-shadow: none }
.ranking .total th { position: static; font-weight: 600; color: var(--foreground) }
.ranking :global(tr:has(.service)) + .total > * { border-top: 2px solid var(--muted-foreground) }

/* The panel is narrow on a phone, and again wherever the merged tree just fits beside it. */
.panel { container-type: inline-size }

/* A column has room for "000.0 ms", and "Work" for the shop's "0,000.0 ms". If there's less, its
   words wrap, and aren't cut off. */
@container (width < 28rem) {
  .ranking :global(:is(td, th)) { padding-inline: 0; white-space: normal }
  .ranking :global(td:first-child) { width: auto }
  .ranking :global(td:nth-child(n + 2)) { width: 8.75ch; padding-inline-start: .25rem }
  .ranking :global(td:nth-child(n + 3)) { width: 10ch }
  .ranking :global(th button) { gap: 0; margin-inline: 0; padding-inline: 0; white-space: normal }
}

@container (width < 22rem) {
  .ranking :global(:is(td, th, th button)) { font-size: .75rem }
}

/* "Can save" takes two lines here, and its arrow has to stay beside it. */
@container (width < 18rem) {
  .ranking :global(td:nth-child(n + 2)) { width: 8.25ch }
  .ranking :global(td:nth-child(3)) { width: 9.5ch }
  .ranking :global(th button) { width: min-content; text-align: end }
}
