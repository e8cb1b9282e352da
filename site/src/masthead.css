.masthead { display: flex; flex-wrap: wrap; align-items: center; gap: .5rem }
hgroup { flex: 1 1 18rem }
h1 { margin: 0; font-size: 1.5rem; letter-spacing: -.02em }

.finding {
  display: block;
  width: 17rem;
  padding: .125rem .75rem;
  border-left: 2px solid var(--idle);
  border-radius: 0;
  text-align: start;
}
.finding small { font-size: .75rem; color: var(--muted-foreground) }
.answer { display: block; white-space: nowrap }

@media (width < 40rem) {
  .finding { align-self: end; width: calc(50% - .25rem) }
  .answer { display: grid; height: 2lh }
}
