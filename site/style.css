@import "stet/look";

@palette { color: #4055d6; gray: cool }

:root {
  --font-size: 14px;
  --idle: light-dark(#cdd2dd, #454b59);
  background: light-dark(#f2f4f8, #0f1115);
}

body { font-variant-numeric: tabular-nums }

main { display: grid; gap: .75rem; max-width: 100rem; margin-inline: auto; padding: 1rem 1.25rem 2rem }
.overview { display: grid; grid-template-columns: minmax(0, 1fr); gap: .75rem }

.masthead, .panel > header {
  display: flex;
  flex-wrap: wrap;
  align-items: start;
  justify-content: space-between;
  gap: .5rem 1rem;
}
h1 { margin: 0; font-size: 1.5rem; letter-spacing: -.02em }
h2 { margin: 0; font-size: 1rem }
hgroup { display: grid; gap: .125rem }
hgroup p { margin: 0; font-size: .8125rem; color: var(--muted-foreground) }

.panel {
  display: flex;
  flex-direction: column;
  gap: .75rem;
  min-width: 0;
  padding: .875rem 1rem;
  border: 1px solid var(--border);
  border-radius: .75rem;
  background: var(--card);
}
