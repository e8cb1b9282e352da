// The services, in order of how long the selected requests waited for them.
import extra/data_table { Query, Sort }
import ./dashboard
import ./figures { ms, share }
import ./rankings { Rank }
import ./service_name { ServiceName }

live most_work = dashboard.ranks.map(row => row.work).max() else 0

pub view RankingPanel() {
  // The table's own order would start each column at the smallest, so it's given this one.
  var sorts: List<Sort> = [Sort { field: "waited", is_descending: true }]
  live query = Query { sort: @sorts.map(sort => sort.text()).join(",") }
  live columns = [
    data_table.column("service", "Service", sortable: false),
    data_table.column("waited", "Waited"),
    data_table.column("work", "Work"),
    data_table.column("gain", "Can save"),
  ]
  live table = data_table.table(dashboard.ranks, row => row.service.name, @columns, @query)

  <section class="panel" aria-label="Service ranking">
    <hgroup>
      <h2>"Who it waits for"</h2>
      <p>
        "Per request, as recorded. Pale is all of a service's work, and solid is what checkout "
        "waited for. “Can save” is the gain if it took no time. Click a service to speed it up."
      </p>
    </hgroup>
    <data_table.Table
      table={@table}
      label="Services"
      class="ranking"
      cards={false}
      empty="No requests are selected."
      cell={Cell}
    >
      view header(index, column) {
        <data_table.Header
          table={@table}
          index={index}
          column={column}
          on.click={choose_column(edit @sorts, column.field, keeps_others: event.shift)}
        />
      }
    </data_table.Table>
  </section>
}

// A new column has the largest first, and one that's chosen again is reversed.
fn choose_column(edit sorts: List<Sort>, field: Str, keeps_others: Bool) {
  if not keeps_others { sorts = sorts[..1].filter(sort => sort.field == field) }
  if sorts.find_where(sort => sort.field == field) is some(at) {
    sorts[at].is_descending = not sorts[at].is_descending
  } else {
    sorts.push(Sort { field, is_descending: true })
  }
}

view Cell(row: Rank, field: Text) {
  match field {
    "waited" => <strong>{ms(row.waited)}</strong>
    "work" => <span class="muted">{ms(row.work)}</span>
    "gain" => "{ms(row.gain)}"
    else => <ServiceBars row={row}/>
  }
}

view ServiceBars(row: Rank) {
  live place = if row.service.is_outside { ", outside the shop" } else { "" }

  <button
    class="plain service service-{row.service.name}"
    aria-label="Speed up {row.service.label}{@place}"
    aria-pressed={row.service == dashboard.speedup.service}
    on.click={dashboard.try_service(row.service)}
  >
    <span>
      <ServiceName service={row.service}/>
      if row.service.is_outside { " " <small class="outside muted">"outside"</small> }
    </span>
    <span class="track">
      <span class="bar pale" style.width="{share(row.work, @most_work)}%"></span>
      <span class="bar solid" style.width="{share(row.waited, @most_work)}%"></span>
    </span>
  </button>
}
