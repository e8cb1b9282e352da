// Plots what each cut of the chosen service adds to the plan's other cuts, beside the straight line
// that the service's wait suggests.
import ./dashboard
import ./figures { ms, share }
import ./gain_curves { Gains, cut_step }
import ./replays { Speedup, no_cuts }

// The curve follows just the service and the other cuts, so that moving the slider doesn't work it
// out again.
live service = dashboard.speedup.service
live others = dashboard.kept_cuts.including(Speedup { service: @service, cut: 0 })
live all_gains = Gains(dashboard.invented, @others, @service)
live gains = @all_gains.curve(dashboard.selected)
live waited = @all_gains.whole_wait(dashboard.selected)

// The chart is 250 units wide and 100 high.
fn x_of(cut: Int) -> F64 { 2.5 * F64(cut) }
fn y_of(gain: Int) -> F64 { 100.0 - share(gain, @waited) }

fn curve_points() -> Text {
  points = List.filled_by(@gains.size, i => {
    "{x_of(i * cut_step).to_fixed(1)},{y_of(@gains[i]).to_fixed(1)}"
  })

  points.join(" ")
}

pub view GainChart() {
  live points = curve_points()
  live cut = dashboard.speedup.cut

  <figure>
    <svg viewBox="-6 -16 262 132" role="img" aria-label="Time saved for each size of cut">
      <path class="frame" d="M0,100 H250 V0"/>
      <polygon class="area" points="{@points} 250,100"/>
      if @waited > 0 { <path class="hoped" d="M0,100 L250,0"/> }
      <polyline class="curve" points={@points}/>
      <circle
        class="marker"
        cx={x_of(@cut)}
        cy={y_of(@gains[@cut / cut_step]).to_fixed(1)}
        r="4.5"
      />
      <text x="250" y="-5" text-anchor="end">
        "its whole wait, {ms(dashboard.per_request(@waited))}"
      </text>
      <text x="0" y="114">"no cut"</text>
      <text x="125" y="114" text-anchor="middle">"50%"</text>
      <text x="250" y="114" text-anchor="end">"instant"</text>
    </svg>
    <figcaption>
      if @others != no_cuts { "The plan's other cuts are made first. " } {verdict()}
    </figcaption>
  </figure>
}

fn verdict() -> Text {
  best = @gains[@gains.size - 1]
  verb = if @others == no_cuts { "save" } else { "add" }
  if @waited == 0 {
    return "None of these requests waits for {@service.label}, so no cut {verb}s anything."
  }

  if best == @waited {
    return "No parallel call takes over from {@service.label}, so all of its wait can be saved."
  }

  gain = ms(dashboard.per_request(best))
  "An instant {@service.label} would {verb} {gain}. Parallel calls take over the rest of its wait."
}
