// The services, in order of how long the selected requests waited for them.
import fields
import extra/data_table { Column, Query, Sort }
import ./dashboard
import ./figures { ms, share }
import ./profiles { Times }
import ./rankings { Rank, Total, totals }
import ./service_name { ServiceName }

// A total has nothing in the columns that sort, and the table puts blanks last in both directions.
// Being among its rows, the totals are in the count that it gives a screen reader.
data Line { id: Text, rank: Rank? = none, total: Total? = none }

Line is fields.Fields

const figure_columns: List<Column> = [
  data_table.column("rank.times.waited", "Waited"),
  data_table.column("rank.times.work", "Work"),
  data_table.column("rank.times.can_save", "Can save"),
]

live lines = dashboard.ranks.map(rank => Line { id: rank.service.name, rank })
  + totals(dashboard.profile).map(total => Line { id: total.side.name, total })

live most_work = dashboard.ranks.map(row => row.times.work).max() else 0

pub view RankingPanel() {
  // The table's own order would start each column at the smallest, so it's given this one.
  var sorts: List<Sort> = [Sort { field: "rank.times.waited", is_descending: true }]
  live query = Query { sort: @sorts.map(sort => sort.text()).join(",") }
  live columns = [data_table.column("rank.service", "Service", sortable: false)] + figure_columns
  live table = data_table.table(@lines, line => line.id, @columns, @query)

  <section class="panel" aria-label="Service ranking">
    <hgroup>
      <h2>"Who it waits for"</h2>
      <p>
        "Per request, as recorded. Pale is all of a service's work, and solid is what checkout "
        "waited for. “Can save” is the gain if it took no time, or if all of a total's services "
        "took none at once. Click a service to speed it up."
      </p>
    </hgroup>
    <data_table.Table
      table={@table}
      label="Services"
      class="ranking"
      cards={false}
      empty="No requests are selected."
    >
      view header(index, column) {
        <data_table.Header
          table={@table}
          index={index}
          column={column}
          on.click={choose_column(edit @sorts, column.field, keeps_others: event.shift)}
        />
      }
      view row(index, row) {
        if row.record.rank is some(rank) {
          <data_table.TableRow table={@table} index={index} row={row}>
            view cell(_, field) { <Cell row={rank} field={field}/> }
          </data_table.TableRow>
        }
        if row.record.total is some(total) { <TotalRow index={index} total={total}/> }
      }
    </data_table.Table>
  </section>
}

// A new column has the largest first, and one that's chosen again is reversed.
fn choose_column(edit sorts: List<Sort>, field: Str, keeps_others: Bool) {
  if not keeps_others { sorts = sorts[..1].filter(sort => sort.field == field) }
  if sorts.find_where(sort => sort.field == field) is some(at) {
    sorts[at].is_descending = not sorts[at].is_descending
  } else {
    sorts.push(Sort { field, is_descending: true })
  }
}

view Cell(row: Rank, field: Text) {
  if field == "rank.service" {
    <ServiceBars row={row}/>
  } else {
    <Figure times={row.times} field={field}/>
  }
}

view Figure(times: Times, field: Text) {
  match field {
    "rank.times.waited" => <strong>{ms(times.waited)}</strong>
    "rank.times.work" => <span class="muted">{ms(times.work)}</span>
    else => "{ms(times.can_save)}"
  }
}

// The table's own rows have no row header. ARIA counts rows from 1, and the headings are the first.
view TotalRow(index: Size, total: Total) {
  <tr class="total" aria-rowindex={index + 2}>
    <th scope="row">{total.side.label}</th>
    for column in figure_columns key column.field {
      <td class="numeric"><Figure times={total.times} field={column.field}/></td>
    }
  </tr>
}

view ServiceBars(row: Rank) {
  live place = if row.service.is_outside { ", outside the shop" } else { "" }

  <button
    class="plain service service-{row.service.name}"
    aria-label="Speed up {row.service.label}{@place}"
    aria-pressed={row.service == dashboard.speedup.service}
    on.click={dashboard.try_service(row.service)}
  >
    <span>
      <ServiceName service={row.service}/>
      if row.service.is_outside { " " <small class="outside muted">"outside"</small> }
    </span>
    <span class="track">
      <span class="bar pale" style.width="{share(row.times.work, @most_work)}%"></span>
      <span class="bar solid" style.width="{share(row.times.waited, @most_work)}%"></span>
    </span>
  </button>
}
