// The plan's rows, and the ways to rearrange them.
import fields
import icons { Icon }
import page { Window }
import extra/data_table
import ./dashboard
import ./replays { Percent }
import ./service_name { ServiceName }
import ./services { Service }

data Line { at: Size, service: Service, cut: Percent }

Line is fields.Fields

live lines = List.filled_by(dashboard.plan.rows.size, at => {
  row = dashboard.plan.rows[at]
  Line { at, service: row.service, cut: row.cut }
})

pub view PlanPanel() {
  live columns = [
    data_table.column("service", "Service", sortable: false),
    data_table.column("cut", "Cut", sortable: false),
    data_table.actions_column("Move or remove", width: 112),
  ]
  live table = data_table.table(@lines, line => line.service.name, @columns)

  <section id="plan" class="panel" aria-label="Plan" tabindex="-1">
    <header>
      <hgroup>
        <h2>"The plan"</h2>
        <p>"Several speedups together, whose savings don't just add up."</p>
      </hgroup>
      <button class="small" disabled={@lines.is_empty()} on.click={clear()}>"Clear plan"</button>
    </header>
    if @lines.is_empty() {
      <p class="hint muted">"The plan is empty. Cut a service's time, and press “Add to plan”."</p>
    } else {
      <data_table.Table table={@table} label="Planned cuts" class="plan" cards={false} cell={Cell}/>
    }
  </section>
}

// Both of these take away the button that was pressed, so they hand on the focus.
fn clear() {
  dashboard.clear_plan()
  Window.focus("plan")
}

fn remove(line: Line) {
  dashboard.remove_from_plan(line.service)
  rows = dashboard.plan.rows
  if (rows.get(line.at) else rows.last()) is some(near) {
    Window.focus("remove-{near.service.name}")
  } else {
    Window.focus("plan")
  }
}

view Cell(line: Line, field: Text) {
  match field {
    "service" => <ServiceButton service={line.service}/>
    "cut" => "{line.cut}%"
    else => <RowButtons line={line}/>
  }
}

view ServiceButton(service: Service) {
  <button
    class="plain choose"
    aria-label="Choose {service.label}"
    aria-pressed={service == dashboard.speedup.service}
    on.click={dashboard.try_service(service)}
  >
    <ServiceName service={service}/>
  </button>
}

// A button that was really disabled would drop the focus as its row reached an end.
view RowButtons(line: Line) {
  live is_first = line.at == 0
  live is_last = line.at == @lines.size - 1

  <span class="buttons">
    <button
      class="small ghost icon"
      aria-label="Move {line.service.label} up"
      aria-disabled={@is_first}
      on.click={if not @is_first { dashboard.swap_with_next(line.at - 1) }}
    >
      <Icon name={icons.arrow_up}/>
    </button>
    <button
      class="small ghost icon"
      aria-label="Move {line.service.label} down"
      aria-disabled={@is_last}
      on.click={if not @is_last { dashboard.swap_with_next(line.at) }}
    >
      <Icon name={icons.arrow_down}/>
    </button>
    <button
      id="remove-{line.service.name}"
      class="small ghost icon"
      aria-label="Remove {line.service.label}"
      on.click={remove(line)}
    >
      <Icon name={icons.x}/>
    </button>
  </span>
}
