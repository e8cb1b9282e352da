.panel { container-type: inline-size }
.percentile { display: flex; align-items: center; gap: .5rem; font-size: .75rem; color: var(--muted-foreground) }

/* call_rows.css lays out the lanes from these, which are the chains and the calls. A name has room
   for "Recommender score", and the figures for "0,000.0 ms" and "0,000.0 ms to spare". */
.waterfall { --row-height: 1.375rem; --name-width: 9rem; --first-figure: 4.75rem; --second-figure: 7.75rem }
.lane { color: var(--muted-foreground) }
.lane.critical { color: var(--foreground) }
.standing { font-size: .75rem }
.response { position: absolute; inset-block: -6px; border-left: 1px dotted var(--input) }

.sum {
  display: flex;
  flex-wrap: wrap;
  gap: .125rem .4rem;
  max-width: none;
  margin: 0;
  padding: .6rem .5rem 0;
  border-top: 1px solid var(--border);
  font-size: .8125rem;
}

/* Beside the words, the bars would now have under 18rem, which is too little for a chain. */
@container (width < 44rem) {
  .waterfall { container: narrow-tree / inline-size }
  .waterfall :global(.lane) { padding-block: 2px .25rem }
  .response { inset-block: 0 }
}

/* On a phone, how a call stands to the chain goes under its time. */
@container (width < 27rem) {
  .waterfall :global(.lane) { grid-template-columns: minmax(0, 1fr) auto; column-gap: .25rem }
  .standing { grid-column: 1 / -1 }
}
