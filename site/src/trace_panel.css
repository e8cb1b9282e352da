.panel { container-type: inline-size }
.percentile { display: flex; align-items: center; gap: .5rem; font-size: .75rem; color: var(--muted-foreground) }

/* The columns are measured from the right, so that they line up however deep a row is. */
.lane {
  flex: 1;
  display: grid;
  grid-template-columns: minmax(0, 1fr) calc(100cqw - 26rem) 4.75rem 7.75rem;
  align-items: center;
  font-size: .8125rem;
  color: var(--muted-foreground);
}
.lane.critical, .chain { color: var(--foreground) }
.figure { text-align: end; white-space: nowrap }
.standing { font-size: .75rem }
.trace :global([role=treeitem]) { height: auto; min-height: 1.375rem }
.response { position: absolute; inset-block: -6px; border-left: 1px dotted var(--input) }

.chain { margin-bottom: .25rem; padding: .35rem .5rem; border-radius: .4rem; background: var(--muted) }
.chain .track { height: 20px }
.chain .bar { border-radius: 0; scroll-margin-block: .5rem }
.chain .bar:focus-visible { z-index: 1; outline: 2px solid var(--foreground); outline-offset: 0 }

.sum {
  display: flex;
  flex-wrap: wrap;
  gap: .125rem .4rem;
  max-width: none;
  margin: 0;
  padding: .6rem .5rem 0;
  border-top: 1px solid var(--border);
  font-size: .8125rem;
}

/* In a narrow panel the bars go under the words. They're as wide as the deepest row. */
@container (width < 44rem) {
  .lane { grid-template-columns: minmax(0, 1fr) 4.75rem 7.75rem; padding-block: 2px .25rem }
  .lane .track { order: 1; grid-column: 1 / -1; justify-self: end; width: calc(100cqw - 4.5rem) }
  .response { inset-block: 0 }
  .trace :global([role=treeitem] + [role=treeitem]) { border-top: 1px solid var(--border); border-radius: 0 }
}

/* On a phone, how a call stands to the chain goes under its time. */
@container (width < 27rem) {
  .lane { grid-template-columns: minmax(0, 1fr) auto; column-gap: .25rem }
  .standing { grid-column: 1 / -1 }
}
