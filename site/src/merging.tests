import ./model { Merged, merged_by_path, timed }
import ./profiles { waits }
import ./samples { Sketch, leaf, small_order }
import ./services { Service }

test "calls merge by their path, and only those on a chain count as waited for" {
  var root = Node(:place_order)
  root.add(small_order())
  root.add(Call(:place_order, [
    :wait([leaf(:find_rates, 60), leaf(:find_rates, 70), leaf(:read_rows, 5)]),
  ]))
  expect root.branches()
      .map(row => (row.id, row.calls, row.elapsed, row.offset, row.waited, row.own))
    == [
      ("place_order", 2, 200, 0, 200, 30),
      ("place_order/quote_prices", 1, 100, 30, 100, 50),
      ("place_order/quote_prices/read_rows", 1, 50, 80, 50, 50),
      ("place_order/find_rates", 3, 210, 130, 70, 70),
      ("place_order/send_receipt", 1, 500, 200, 0, 0),
      ("place_order/read_rows", 1, 5, 200, 0, 0),
    ]
}

test "a tree of no requests has no rows" { expect Node(:place_order).branches().is_empty() }

test "the tree and the ranking blame each service for the same time" (sketches: List<Sketch>) {
  var root = Node(:place_order)
  traces = sketches.map(sketch => Call(:place_order, sketch.call().steps))
  for trace in traces { root.add(trace) }
  for service in Service.all {
    in_tree = root.branches().filter(row => row.operation.service == service).sum(row => row.own)
    expect in_tree == traces.sum(trace => waits(trace)[Int(service)])
  }
}

fn id_of(path: [Operation]) -> Text { path.map(operation => operation.name).join("/") }

test "each path has one row, under its caller's, with the figures that timestamps give" (
  sketches: List<Sketch>,
) {
  var root = Node(:place_order)
  traces = sketches.map(sketch => Call(:place_order, sketch.call().steps))
  for trace in traces { root.add(trace) }
  rows = root.branches()
  expected = merged_by_path(traces.map(trace => timed(trace)))

  expect rows.size == expected.size
  for path, merged in expected {
    row = rows.first_where(found => found.id == id_of(path)) else panic("each path has a row")
    expect row.operation == path.last()
    expect (row.parent else "") == id_of(path[..path.size - 1])
    expect Merged { calls: row.calls, elapsed: row.elapsed, waited: row.waited, own: row.own }
      == merged
  }
}
