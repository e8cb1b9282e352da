// The plan's rows, what each saves the selected requests, and the ways to rearrange them.
import fields
import icons { Icon }
import page { Window }
import extra/data_table
import ./dashboard
import ./figures { ms }
import ./payoffs { PlanReplays }
import ./replays { Percent }
import ./service_name { ServiceName }
import ./services { Service }

// `alone` and `adds` are averages for one request.
data Line { at: Size, service: Service, cut: Percent, alone: Int?, adds: Int?, p95: Int? }

Line is fields.Fields

// The replays follow just the traffic and the plan, so that neither brush nor slider repeats them.
live replays = PlanReplays(dashboard.invented, dashboard.plan)
live payoffs = @replays.payoffs(dashboard.selected)

live lines = List.filled_by(dashboard.plan.rows.size, at => {
  row = dashboard.plan.rows[at]
  payoff = @payoffs.map(found => found.rows[at])
  Line {
    at,
    service: row.service,
    cut: row.cut,
    alone: payoff.map(found => dashboard.per_request(found.alone)),
    adds: payoff.map(found => dashboard.per_request(found.adds)),
    p95: payoff?.p95,
  }
})

pub view PlanPanel() {
  // plan_panel.css knows these by their order.
  live columns = [
    data_table.column("service", "Service", sortable: false),
    data_table.column("cut", "Cut", sortable: false),
    data_table.column("alone", "Alone", sortable: false),
    data_table.column("adds", "Adds", sortable: false),
    data_table.column("p95", "95th percentile", sortable: false),
    data_table.actions_column("Move or remove", width: 112),
  ]
  live table = data_table.table(@lines, line => line.service.name, @columns)

  <section id="plan" class="panel" aria-label="Plan" tabindex="-1">
    <header>
      <hgroup>
        <h2>"The plan"</h2>
        <p>
          "“Alone” is what a cut saves per request by itself. “Adds” and the 95th percentile are with "
          "the rows above it."
        </p>
      </hgroup>
      <button class="small" disabled={@lines.is_empty()} on.click={clear()}>"Clear plan"</button>
    </header>
    if @lines.is_empty() {
      <p class="hint muted">"The plan is empty. Cut a service's time, and press “Add to plan”."</p>
    } else {
      <data_table.Table table={@table} label="Planned cuts" class="plan" cards={false} cell={Cell}/>
      if @payoffs is some(payoffs) {
        <p class="plan-total">
          "The whole plan saves "
          <strong>{ms(dashboard.per_request(payoffs.total))}</strong>
          " per request."
        </p>
      } else {
        <p class="hint muted">"No requests are selected, so there are no figures."</p>
      }
    }
  </section>
}

// Both of these take away the button that was pressed, so they hand on the focus.
fn clear() {
  dashboard.clear_plan()
  Window.focus("plan")
}

fn remove(line: Line) {
  dashboard.remove_from_plan(line.service)
  rows = dashboard.plan.rows
  if (rows.get(line.at) else rows.last()) is some(near) {
    Window.focus("remove-{near.service.name}")
  } else {
    Window.focus("plan")
  }
}

view Cell(line: Line, field: Text) {
  match field {
    "service" => <ServiceButton service={line.service}/>
    "cut" => "{line.cut}%"
    "alone" => "{figure(line.alone)}"
    "adds" => <strong>{figure(line.adds)}</strong>
    "p95" => "{figure(line.p95)}"
    else => <RowButtons line={line}/>
  }
}

fn figure(time: Int?) -> Text { time.map(known => ms(known)) else "–" }

view ServiceButton(service: Service) {
  <button
    class="plain choose"
    aria-label="Choose {service.label}"
    aria-pressed={service == dashboard.speedup.service}
    on.click={dashboard.try_service(service)}
  >
    <ServiceName service={service}/>
  </button>
}

// A button that was really disabled would drop the focus as its row reached an end.
view RowButtons(line: Line) {
  live is_first = line.at == 0
  live is_last = line.at == @lines.size - 1

  <span class="buttons">
    <button
      class="small ghost icon"
      aria-label="Move {line.service.label} up"
      aria-disabled={@is_first}
      on.click={if not @is_first { dashboard.swap_with_next(line.at - 1) }}
    >
      <Icon name={icons.arrow_up}/>
    </button>
    <button
      class="small ghost icon"
      aria-label="Move {line.service.label} down"
      aria-disabled={@is_last}
      on.click={if not @is_last { dashboard.swap_with_next(line.at) }}
    >
      <Icon name={icons.arrow_down}/>
    </button>
    <button
      id="remove-{line.service.name}"
      class="small ghost icon"
      aria-label="Remove {line.service.label}"
      on.click={remove(line)}
    >
      <Icon name={icons.x}/>
    </button>
  </span>
}
