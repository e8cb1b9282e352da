/* The buttons mustn't wrap by the length of the selection's words, or the plot would jump in a drag. */
hgroup { flex: 1 1 17rem }

.histogram-body { display: grid; grid-template-columns: minmax(0, 1fr) 7.5rem; gap: 1rem }

/* The side margins are one thumb wide, so that the slider lines up with the bars. */
.plot, .axis { position: relative; margin-inline: 16px }
.plot {
  height: 9.5rem;
  border-top: 1px dashed var(--border);
  border-bottom: 1px solid var(--input);
  cursor: crosshair;
  touch-action: pan-y;
  user-select: none;
}
.plot svg { position: absolute; inset: 0; width: 100%; height: 100%; pointer-events: none }
.recorded { fill: var(--idle); opacity: .6 }
.recorded.picked { fill: var(--chart-1); opacity: 1 }
.replaying .recorded.picked { opacity: .4 }
.replayed { fill: var(--success-mark); translate: .13px }
.brush {
  position: absolute;
  inset-block: 0;
  border-inline: 1px solid var(--chart-1);
  background: color-mix(in srgb, var(--chart-1) 10%, transparent);
  cursor: grab;
}

.peak, .invitation, .axis span { position: absolute; font-size: .75rem; color: var(--muted-foreground) }
.peak { top: 2px }
.peak span { display: block }
.invitation { top: 40%; right: 0; max-width: 30%; text-align: right }
.axis { height: 1.25rem }
.axis span { top: 2px; translate: -50%; white-space: nowrap }
.axis .last { right: -16px; translate: none }

.legend {
  display: flex;
  flex-wrap: wrap;
  justify-content: center;
  gap: 0 1rem;
  max-width: none;
  min-height: 1lh;
  margin: .25rem 0 0;
  padding: 0;
  list-style: none;
  font-size: .75rem;
}
.legend li { margin: 0 }
.legend li::before { content: "■ " / ""; color: var(--chart-1); opacity: .4; forced-color-adjust: none }
.legend .after::before { color: var(--success-mark); opacity: 1 }

.percentiles { display: grid; grid-auto-rows: 1fr; margin: 0 }
.percentiles dt { font-size: .75rem; color: var(--muted-foreground) }
.percentiles dd { margin: 0; font-size: 1.125rem; font-weight: 650; line-height: 1.2 }
.percentiles .after { font-size: .875rem; color: var(--success) }

@media (width < 40rem) {
  .histogram-body { grid-template-columns: minmax(0, 1fr) }
  .percentiles { grid-template-columns: repeat(3, 1fr); min-height: 3.6rem }
  .axis span:nth-last-child(2) { display: none }
}
