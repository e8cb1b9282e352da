@import "stet/look";

@palette { color: #4055d6; gray: cool }

:root {
  --font-size: 14px;
  --background: var(--card);
  --idle: light-dark(#cdd2dd, #454b59);
  background: light-dark(#f2f4f8, #0f1115);
}

body { font-variant-numeric: tabular-nums }

main {
  display: grid;
  grid-template-columns: minmax(0, 1fr);
  gap: .75rem;
  max-width: 100rem;
  margin-inline: auto;
  padding: 1rem clamp(.5rem, 2vw, 1.25rem) 2rem;
}
.board { display: grid; grid-template-columns: minmax(0, 1fr); gap: .75rem }

/* The speedup stays in view, so that any panel can be watched while its slider moves. */
@media (width >= 64rem) {
  .board { grid-template-columns: minmax(0, 1fr) 20rem }
  .board > aside {
    grid-area: 1 / 2 / span 4;
    align-self: start;
    position: sticky;
    top: .75rem;
    max-height: calc(100dvh - 1.5rem);
    overflow-y: auto;
  }
}

.panel > header {
  display: flex;
  flex-wrap: wrap;
  align-items: start;
  justify-content: space-between;
  gap: .5rem 1rem;
}
h2 { margin: 0; font-size: 1rem }
hgroup { display: grid; gap: .125rem }
hgroup p { margin: 0; font-size: .8125rem; color: var(--muted-foreground) }

.panel {
  display: flex;
  flex-direction: column;
  gap: .75rem;
  min-width: 0;
  padding: .875rem 1rem;
  border: 1px solid var(--border);
  border-radius: .75rem;
  background: var(--card);
}

.pair { display: flex; flex-wrap: wrap; gap: .75rem }
.pair > :first-child { flex: 1 1 25rem }
.pair > :last-child { flex: 4 1 27rem }

/* The plan goes beside "Try next" only where each of its rows still fits on one line. */
.planning > :first-child { flex-basis: 15rem }
.planning > :last-child { flex: 2 1 36.5rem }

.service-checkout { --service: light-dark(#525c70, #a3adc2) }
.service-cart { --service: light-dark(#9a6a3d, #c79a6e) }
.service-pricing { --service: light-dark(#d9a000, #f2c53d) }
.service-promotions { --service: light-dark(#e0529c, #f583be) }
.service-inventory { --service: light-dark(#78a316, #a5d13f) }
.service-shipping { --service: light-dark(#ee6f1e, #ff9552) }
.service-recommender { --service: light-dark(#9552e0, #b98af5) }
.service-fraud { --service: light-dark(#cf2f3c, #f56670) }
.service-payments { --service: light-dark(#2471e0, #5b9dff) }
.service-orders { --service: light-dark(#257a3e, #4fb86d) }
.service-email { --service: light-dark(#9a8fb8, #8f86ab) }
.service-database { --service: light-dark(#0da3b0, #35cbd6) }
.service-bank { --service: light-dark(#800a5c, #c42a9e) }
.service-carrier { --service: light-dark(#5fe0b0, #c9fbe4) }

.operation-name { white-space: normal; color: var(--muted-foreground) }
.service-name { color: var(--foreground); font-weight: 600; white-space: nowrap }
.service-name::before {
  content: "";
  display: inline-block;
  width: .62em;
  height: .62em;
  margin-right: .4em;
  border-radius: 2px;
  background: var(--service);
}

/* In every chart, solid time held up a request and pale time didn't. */
.track { position: relative; display: block; height: 12px }
.bar {
  position: absolute;
  inset-block: 0;
  left: 0;
  border-radius: 2px;
  background: var(--service);
}
.bar.pale { opacity: .25 }

@media (prefers-reduced-motion: no-preference) {
  .bar { transition: left .18s, width .18s, opacity .18s }
}

/* The bars and the marks of what's chosen are backgrounds, which a printout would leave out. */
main { -webkit-print-color-adjust: exact; print-color-adjust: exact }

@media (forced-colors: active) {
  /* Color is all that tells the services apart, so they keep theirs, on the system's background. */
  .track, .waits, .service-name::before { forced-color-adjust: none }
  .track, .waits { background: Canvas }
  .waits, .service-name::before { outline: 2px solid Canvas }
  .bar.pale { opacity: .4 }

  /* The look highlights a pressed button, and the browser then forces none of the colors in it. */
  [aria-pressed=true] { --selected: Highlight; --foreground: HighlightText; --muted-foreground: HighlightText }
}
