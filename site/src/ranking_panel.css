.service { display: grid; gap: 2px; width: 100%; text-align: start }
.track { height: 7px }

.ranking { border: 0; background: none }
.ranking :global(td) { height: auto; padding-block: .35rem }
.ranking :global(td:first-child) { width: 100% }
