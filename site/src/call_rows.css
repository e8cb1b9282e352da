/* What both trees share. On its CallTree, each of them sets:
   --row-height, the least height of a row
   --name-width, the room that's kept for the deepest row's name
   --first-figure and --second-figure, the widths of its figures' columns */

.call-rows { border: 0; background: none }

/* On paper, a row's bars stay on the same sheet as its name. */
.call-rows :global([role=treeitem]) { height: auto; min-height: var(--row-height); break-inside: avoid }

.call-tree {
  /* The deepest row is two calls down, at 1rem each. Its arrow takes 2rem on a touch screen, and it
     ends in .5rem of padding. */
  --margins: calc(2 * 1rem + 2rem + .5rem);
  --all-but-bars: calc(var(--margins) + var(--name-width) + var(--first-figure) + var(--second-figure));
}

/* As lengths, those are added up once for a tree, and not for each line whenever a brush moves. */
@property --margins { syntax: "<length>"; inherits: true; initial-value: 0px }
@property --all-but-bars { syntax: "<length>"; inherits: true; initial-value: 0px }

/* The columns are measured from the right, so that they line up however deep a row is. */
.call-line {
  flex: 1;
  display: grid;
  grid-template-columns: minmax(0, 1fr) calc(100cqw - var(--all-but-bars)) var(--first-figure) var(--second-figure);
  align-items: center;
  font-size: .8125rem;
}
.call-line :global(.figure) { text-align: end; white-space: nowrap }

/* In a narrow panel the bars go under the words. The trees run out of room at different widths, and
   a query can't read a variable. So each asks for this layout by taking the container's name. */
@container narrow-tree (width > 0) {
  .call-line { grid-template-columns: minmax(0, 1fr) var(--first-figure) var(--second-figure) }
  .call-line :global(.track) { order: 1; grid-column: 1 / -1; justify-self: end; width: calc(100cqw - var(--margins)) }
  .call-rows :global([role=treeitem] + [role=treeitem]) { border-top: 1px solid var(--border); border-radius: 0 }
}
