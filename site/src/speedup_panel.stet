// The controls for shrinking one service's time, and what the selected requests would gain by it.
import ./dashboard
import ./figures { ms, share, signed_ms }
import ./gain_chart { GainChart }
import ./gain_curves { cut_step }
import ./service_name { ServiceName }
import ./services { Service }
import ./wait_shifts { shifts }

live saved = dashboard.profile.duration - dashboard.replayed.sum(time => Int(time))

pub view SpeedupPanel() {
  <aside class="panel" aria-label="Speedup">
    <hgroup>
      <h2>"What if it were faster?"</h2>
      <p>
        "Shrink one service's own work, and the selected traces are replayed with that and the plan."
      </p>
    </hgroup>
    <Controls/>
    if dashboard.selected.is_empty() {
      <p class="empty">"There's nothing to replay. Widen or clear the brush."</p>
    } else {
      <p class="saving" class.none={@saved == 0} role="status">
        <strong>{ms(dashboard.per_request(@saved))}</strong>
        " saved per request ({share(@saved, dashboard.profile.duration).to_fixed(1)}%)"
      </p>
      <GainChart/>
      if dashboard.is_replaying { <Shifts/> }
    }
  </aside>
}

view Controls() {
  live planned_cut = dashboard.kept_cuts.to(dashboard.speedup.service)

  <select
    aria-label="Service to speed up"
    value={dashboard.speedup.service}
    on.change={dashboard.try_service(value)}
  >
    for service in Service.all { <option value={service.name}>{service.label}</option> }
  </select>
  if dashboard.speedup.service.is_outside {
    <p class="outside muted">"{dashboard.speedup.service.label} is outside the shop."</p>
  }
  <label>
    <span class="row">
      "Cut its time by" <strong class="end">"{dashboard.speedup.cut}%"</strong>
    </span>
    <input
      type="range"
      aria-label="Cut its time by"
      min="0"
      max="100"
      step={cut_step}
      value={dashboard.speedup.cut}
      on.input={dashboard.set_cut(value)}
    />
  </label>
  <div class="row">
    <button
      class="small primary"
      disabled={dashboard.speedup.cut == 0}
      on.click={dashboard.keep_speedup()}
    >
      if @planned_cut > 0 { "Update plan" } else { "Add to plan" }
    </button>
    <span class="planned muted" role="status">
      if @planned_cut > 0 { "Planned at {@planned_cut}%" }
    </span>
  </div>
}

view Shifts() {
  live leading = dashboard.plan.rows.map(row => row.service) + [dashboard.speedup.service]
  live changes = shifts(dashboard.selected, dashboard.cuts, @leading)

  <div>
    <h3>"How the wait moves"</h3>
    <ul class="shifts">
      for shift in @changes {
        change = dashboard.per_request(shift.change)
        if change != 0 or @leading.has(shift.service) {
          <li><ServiceName service={shift.service}/>" " <span>{signed_ms(change)}</span></li>
        }
      }
      <li class="total">
        "The whole request " <span>{signed_ms(-dashboard.per_request(@saved))}</span>
      </li>
    </ul>
  </div>
}
