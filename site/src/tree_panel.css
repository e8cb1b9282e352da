.panel { container-type: inline-size }

/* call_rows.css lays out the lines from these. A name has room for "Recommender score ×6.0", and a
   figure for about "0,000.0 ms". */
.merged { --row-height: 1.75rem; --name-width: 12.55rem; --first-figure: 4.1rem; --second-figure: 4.1rem }
.headings { padding: .5rem; border-bottom: 1px solid var(--border); color: var(--muted-foreground) }

/* A count goes under a name that leaves it no room. */
.call { display: flex; flex-wrap: wrap; align-items: baseline; gap: 0 .3em; line-height: 1.15 }
.count { font-size: .75rem }
.idle strong { font-weight: 400; color: var(--muted-foreground) }

/* Beside the words, the bars would now have under 4.75rem. */
@container (width < 30rem) {
  .merged { container: narrow-tree / inline-size; --first-figure: 4.2rem; --second-figure: 4.2rem }
  .branch:not(.headings) { padding-block: .25rem }
  .headings .track { display: none }
  .merged .branch .figure { white-space: normal }
}

/* On a phone a name needs the whole first line, so the figures go beside the bars. */
@container (width < 23rem) {
  .merged { --name-width: 0px }
  .call { grid-column: 1 / -1 }
  .merged .branch .track { order: 0; grid-column: auto; width: calc(100cqw - var(--all-but-bars)) }
}
