.service { display: grid; grid-template-columns: 1fr; gap: 2px; width: 100%; min-height: 0; padding: 0; text-align: start }
.outside { font-size: .75rem }
.track { height: 7px }

.ranking { border: 0; background: none }
.ranking :global(td) { height: auto; padding-block: .35rem }
.ranking :global(td:first-child) { width: 100% }
.ranking :global(tr:has([aria-pressed=true])) { --row-background: var(--selected) }

@media (width < 30rem) {
  .ranking :global(:is(td, th)) { padding-inline: .2rem; font-size: .75rem }
  .ranking :global(th button) { gap: 0; margin-inline: 0; padding-inline: 0; font-size: .75rem }
}
