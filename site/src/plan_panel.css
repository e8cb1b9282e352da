hgroup { flex: 1 1 10rem }
.plan-total { max-width: none; margin: 0 }
.plan-total strong { color: var(--success) }
.hint { margin: 0; font-size: .8125rem }

.plan { border: 0; background: none }
.plan :global(td) { height: auto; padding-block: .125rem }
.plan :global(tr:has([aria-pressed=true])) { --row-background: var(--selected) }
.choose { width: 100%; padding: 0; text-align: start }
.buttons { display: flex; justify-content: end }

.panel { container-type: inline-size }

/* The table shares out what room there is, so the cells need no padding to stay apart. */
@container (width < 42rem) {
  .plan :global(:is(td, th)) { padding-inline: 0 }
}

/* Six columns don't fit a phone, so each row takes two lines, with its figures on the second. */
@container (width < 34rem) {
  .plan :global(:is(table, thead, tbody)) { display: block }
  .plan :global(tr) {
    display: grid;
    grid-template-columns: repeat(12, minmax(0, 1fr));
    align-items: center;
    padding: .25rem;
    border-bottom: 1px solid var(--border);
    background: var(--row-background);
  }
  .plan :global(:is(td, th)) { grid-area: 2 / span 4; width: auto; max-width: none; height: auto; padding: 0; border: 0; box-shadow: none }
  .plan :global(td) { white-space: normal }
  .plan :global(th) { font-size: .75rem }
  .plan :global(:is(td, th):nth-child(1)) { grid-area: 1 / span 6 }
  .plan :global(:is(td, th):nth-child(2)) { grid-area: 1 / span 2 }
  .plan :global(:is(td, th):nth-child(6)) { grid-area: 1 / span 4 }
}

/* A touch screen has larger words and buttons. Where room is short, the buttons keep their size. */
@media (pointer: coarse) {
  @container (width < 42rem) {
    .plan :global(td) { font-size: .875rem }
  }

  /* They need half of a narrow phone's first line, so the cut joins the figures. */
  @container (width < 22rem) {
    .plan :global(:is(td, th):nth-child(2)) { grid-area: 2 / span 2; text-align: start }
    .plan :global(:is(td, th):is(:nth-child(3), :nth-child(4))) { grid-area: 2 / span 3 }
    .plan :global(:is(td, th):nth-child(6)) { grid-area: 1 / span 6 }
  }
}
