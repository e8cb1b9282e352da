/* The columns are measured from the right, so that they line up however deep a row is. */
.branch {
  flex: 1;
  display: grid;
  grid-template-columns: minmax(0, 1fr) calc(100cqw - 23rem) 4.1rem 4.1rem;
  align-items: center;
  font-size: .8125rem;
}
.panel { container-type: inline-size }
.headings { padding: .5rem; border-bottom: 1px solid var(--border); color: var(--muted-foreground) }
.figure { text-align: end; white-space: nowrap }
.idle strong { font-weight: 400; color: var(--muted-foreground) }

@container (width < 30rem) {
  .branch { grid-template-columns: minmax(0, 1fr) max(3rem, 100cqw - 18rem) 4.1rem }
  .each { display: none }
}
