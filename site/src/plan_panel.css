hgroup { flex: 1 1 10rem }
.plan-total { max-width: none; margin: 0 }
.plan-total strong { color: var(--success) }
.hint { margin: 0; font-size: .8125rem }

.plan { border: 0; background: none }
.plan :global(td) { height: auto; padding-block: .125rem }
.plan :global(tr:has([aria-pressed=true])) { --row-background: var(--selected) }
.choose { width: 100%; padding: 0; text-align: start }
.buttons { display: flex; justify-content: end }

.panel { container-type: inline-size }

/* A touch screen has larger words and buttons. Where room is short, the buttons keep their size, so
   each of the two narrow layouts ends with what gives way to them. */

/* The table shares out what room there is, so the cells need no padding to stay apart. */
@container (width < 42rem) {
  .plan :global(:is(td, th)) { padding-inline: 0 }

  @media (pointer: coarse) {
    .plan :global(td) { font-size: .875rem }
  }
}

/* Six columns don't fit a phone, so each row takes two lines, with its figures on the second. */
@container (width < 34rem) {
  /* The table puts no class of ours on a heading, so the columns are named here by their order in
     plan_panel.stet. */
  .plan :global(tr > :nth-child(1)) { grid-area: name }
  .plan :global(tr > :nth-child(2)) { grid-area: cut; text-align: var(--cut-align, end) }
  .plan :global(tr > :nth-child(3)) { grid-area: alone }
  .plan :global(tr > :nth-child(4)) { grid-area: adds }
  .plan :global(tr > :nth-child(5)) { grid-area: p95 }
  .plan :global(tr > :nth-child(6)) { grid-area: buttons }

  .plan :global(:is(table, thead, tbody)) { display: block }
  .plan :global(tr) {
    display: grid;
    grid-template-columns: repeat(12, minmax(0, 1fr));
    grid-template-areas:
      "name  name  name  name  name name cut  cut  buttons buttons buttons buttons"
      "alone alone alone alone adds adds adds adds p95     p95     p95     p95";
    align-items: center;
    padding: .25rem;
    border-bottom: 1px solid var(--border);
    background: var(--row-background);
  }
  .plan :global(:is(td, th)) { width: auto; max-width: none; height: auto; padding: 0; border: 0; box-shadow: none }
  .plan :global(td) { white-space: normal }
  .plan :global(th) { font-size: .75rem }

  /* The buttons need half of a narrow phone's first line, so the cut joins the figures. */
  @media (pointer: coarse) {
    @container (width < 22rem) {
      .plan :global(tr) {
        --cut-align: start;
        grid-template-areas:
          "name name name  name  name  name buttons buttons buttons buttons buttons buttons"
          "cut  cut  alone alone alone adds adds    adds    p95     p95     p95     p95";
      }
    }
  }
}
