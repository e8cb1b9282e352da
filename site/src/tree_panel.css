/* The columns are measured from the right, so that they line up however deep a row is. */
.branch {
  flex: 1;
  display: grid;
  grid-template-columns: minmax(0, 1fr) calc(100cqw - 25.25rem) 4.1rem 4.1rem;
  align-items: center;
  font-size: .8125rem;
}
.panel { container-type: inline-size }
.headings { padding: .5rem; border-bottom: 1px solid var(--border); color: var(--muted-foreground) }
.figure { text-align: end; white-space: nowrap }

/* A count goes under a name that leaves it no room, and is never cut off with the name. */
.call { display: flex; flex-wrap: wrap; align-items: baseline; gap: 0 .3em; line-height: 1.15 }
.count { font-size: .75rem }
.panel :global([role=treeitem]) { height: auto; min-height: 1.75rem }
.idle strong { font-weight: 400; color: var(--muted-foreground) }

/* In a narrow panel the bars go under the words. They're as wide as the deepest row. */
@container (width < 30rem) {
  .branch { grid-template-columns: minmax(0, 1fr) 4.2rem 4.2rem }
  .branch:not(.headings) { padding-block: .25rem }
  .track { grid-area: 2 / 1 / auto / -1; justify-self: end; width: calc(100cqw - 4.5rem) }
  .headings .track { display: none }
  .figure { white-space: normal }
  .panel :global([role=treeitem] + [role=treeitem]) { border-top: 1px solid var(--border); border-radius: 0 }
}

/* On a phone a name needs the whole first line, so the figures go beside the bars. */
@container (width < 23rem) {
  .call { grid-column: 1 / -1 }
  .track { grid-area: auto; width: calc(100cqw - 12.9rem) }
}
