// The duration histogram, and the ways to brush it.
import widgets/range_slider
import ./dashboard
import ./figures { ms, share }
import ./histograms { Bar, bar_count, bar_heights, bar_ms, bar_of, summarize }
import ./selections { Brush, everything }

const most_zoom = 8

// A press that moves fewer pixels than this is a click, since a hand is never quite still.
const shortest_drag = 4.0

// `before` is the brush that the drag began with, which comes back if it's interrupted.
data Drag { pointer: Int, from_x: F64, from: Bar, before: Brush, has_moved: Bool = false }

var drag: Drag? = none

live released_durations = dashboard.released.map(request => request.trace.duration)

fn bar_under(event: PointerEvent) -> Bar {
  (event.x / event.width * F64(bar_count)).floor().to_int_clamped(0, bar_count - 1)
}

fn begin_drag(event: PointerEvent) {
  if event.button != 0 { return }
  if @drag is some(held) and held.pointer != event.id { return }
  @drag = Drag {
    pointer: event.id,
    from_x: event.x,
    from: bar_under(event),
    before: dashboard.brush,
  }
}

fn continue_drag(event: PointerEvent) {
  held = @drag else return
  if held.pointer != event.id { return }
  if not held.has_moved and (event.x - held.from_x).abs() < shortest_drag { return }
  dashboard.set_brush(held.before.dragged(held.from, bar_under(event)))
  @drag = Drag { ..held, has_moved: true }
}

// A click outside the brush clears it.
fn end_drag(event: PointerEvent) {
  held = @drag else return
  if held.pointer != event.id { return }
  if not held.has_moved and not held.before.has(held.from) { dashboard.set_brush(everything) }
  @drag = none
}

pub fn cancel_drag() {
  if @drag is some(held) { dashboard.set_brush(held.before) }
  @drag = none
}

// The tail begins at the bar that has the 95th percentile.
fn brush_slow_tail() {
  summary = summarize(@released_durations) else return
  dashboard.set_brush(Brush.across(bar_of(summary.p95), bar_count - 1))
}

pub view HistogramPanel() {
  <section class="panel" aria-label="Request durations">
    <header>
      <hgroup>
        <h2>"How long checkout took"</h2>
        <p id="selection">
          "{dashboard.selected.size.with_commas()} of {dashboard.released.size.with_commas()} "
          "requests, {dashboard.brush.words()}"
        </p>
      </hgroup>
      <div class="row">
        <button class="small" on.click={brush_slow_tail()}>"Slow tail"</button>
        <button
          class="small"
          disabled={dashboard.brush == everything}
          on.click={dashboard.set_brush(everything)}
        >
          "Clear brush"
        </button>
      </div>
    </header>
    <div class="histogram-body">
      <div><Plot/><Axis/><Thumbs/><Legend/></div>
      <Percentiles/>
    </div>
  </section>
}

view Plot() {
  live heights = bar_heights(@released_durations)
  live replayed_heights = bar_heights(dashboard.replayed)
  live peak = @heights.max() else 0

  // The scale closes in on the selection, or a tail would be too low to see. It waits for the end
  // of a drag, so that the bars don't jump about under the pointer.
  live shows_all = @drag?.has_moved == true or dashboard.selected.is_empty()
  live focus = if @shows_all { everything } else { dashboard.brush }
  live tallest =
    max(@peak / most_zoom, (@replayed_heights + @heights[@focus.low..@focus.high]).max() else 0)

  <div
    class="plot"
    class.replaying={dashboard.is_replaying}
    on.pointerdown={begin_drag(event)}
    on.pointermove={continue_drag(event)}
    on.pointerup={end_drag(event)}
    on.pointercancel={cancel_drag()}
  >
    <span class="peak">
      {@tallest.with_noun("request", "requests")}
      if @tallest < @peak { <span>" (zoomed in)"</span> }
    </span>
    if dashboard.brush == everything {
      <span class="invitation">"Drag across the bars to select requests"</span>
    } else {
      <div
        class="brush"
        style.left="{share(dashboard.brush.low, bar_count)}%"
        style.width="{share(dashboard.brush.high - dashboard.brush.low, bar_count)}%"
      ></div>
    }
    <svg
      viewBox="0 0 {bar_count} {@tallest}"
      preserveAspectRatio="none"
      role="img"
      aria-label="Histogram of durations"
    >
      for bar, height in @heights key bar {
        <rect
          class="recorded"
          class.picked={dashboard.brush.has(bar)}
          x={bar}
          y={@tallest - height}
          width="0.86"
          height={height}
        />
      }
      if dashboard.is_replaying {
        for bar, height in @replayed_heights key bar {
          <rect class="replayed" x={bar} y={@tallest - height} width="0.6" height={height}/>
        }
      }
    </svg>
  </div>
}

// This keeps its room when it's empty, so that the slider below doesn't jump as it leaves 0%.
view Legend() {
  <ul class="legend">
    if dashboard.is_replaying {
      <li>"As recorded"</li>
      <li class="after">{dashboard.cuts.words()}</li>
    }
  </ul>
}

view Axis() {
  <div class="axis" aria-hidden="true">
    for bar in 0..bar_count by 20 {
      <span style.left="{share(bar, bar_count)}%">"{bar * bar_ms}"</span>
    }
    <span class="last">"{(bar_count - 1) * bar_ms}+ ms"</span>
  </div>
}

// The same brush, for people who use the keyboard.
view Thumbs() {
  var range = range_slider.Range { low: 0, high: bar_count * bar_ms }

  task follow_brush {
    restart on dashboard.brush

    @range = range_slider.Range {
      low: dashboard.brush.low * bar_ms,
      high: dashboard.brush.high * bar_ms,
    }
  }

  <range_slider.Slider
    aria-label="Selected durations"
    low_label="Shortest duration in ms"
    high_label="Longest duration in ms"
    max={bar_count * bar_ms}
    step={bar_ms}
    value={edit @range}
    on.input={dashboard.set_brush(Brush { low: @range.low / bar_ms, high: @range.high / bar_ms })}
  />
}

view Percentiles() {
  live before = summarize(dashboard.durations)
  live after = if dashboard.is_replaying { summarize(dashboard.replayed) } else { none }

  <dl class="percentiles">
    <Percentile label="Median" recorded={@before?.median} replayed={@after?.median}/>
    <Percentile label="Average" recorded={@before?.mean} replayed={@after?.mean}/>
    <Percentile label="95th percentile" recorded={@before?.p95} replayed={@after?.p95}/>
  </dl>
}

view Percentile(label: Str, recorded: Int?, replayed: Int?) {
  <div>
    <dt>{label}</dt>
    <dd>{recorded.map(time => ms(time)) else "–"}</dd>
    if replayed is some(time) { <dd class="after">"→ {ms(time)}"</dd> }
  </div>
}
