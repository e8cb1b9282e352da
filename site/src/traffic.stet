// Invents the requests that a shop's checkout might have served. Times here are in milliseconds.
import random
import ./releases { Release }
import ./requests { Request, are_numbered_in_order }
import ./services { Operation }
import ./traces { Call, Step, ticks_per_ms }

pub const requests_per_release = 400

// The same seed always gives the same requests. Every release serves the same customers, with the
// same luck, since chance alone would move an average by more than some releases do.
pub fn invent(seed: Int, per_release: Size = requests_per_release) -> List<Request> {
  // The caches of the gain curve, the plan and "Try next" all find a request by its number.
  claim are_numbered_in_order(result)

  // The merged tree has just one root.
  claim every request in result { request.trace.operation == :place_order }

  var requests = List<Request>()
  for release in Release.all {
    for customer in 0..per_release {
      number = requests.size + 1
      var visit = Visit(random.stream(seed, customer), release)
      requests.push(Request(number, release, visit.place_order()))
    }
  }

  requests
}

// One customer's checkout. It has to draw the same random numbers in every release.
type Visit { rng: random.Rng, release: Release, items: Int }

fn Visit.new(take rng: random.Rng, release: Release) -> Visit {
  items = if rng.chance(0.15) { 6 + rng.below(5) } else { 1 + rng.below(4) }
  Visit { rng, release, items }
}

fn Visit.place_order(edit self) -> Call {
  claim result.operation == :place_order

  Call(:place_order, [
    @work(7.0),
    :wait([@query(:load_cart, 14.0)]),
    @work(3.0),
    :wait([@quote_prices(), @reserve_stock(), @find_rates(), @suggest_extras()]),
    @work(4.0),
    :wait([@assess_risk(), @authorize_card()]),
    :wait([@create_order()]),
    @work(5.0),
  ])
}

fn Visit.quote_prices(edit self) -> Call {
  // Now and then the offers have dropped out of their cache.
  matching = if @rng.chance(0.04) { 380.0 } else { 34.0 }
  Call(:quote_prices, [
    @work(16.0),
    :wait([@leaf(:match_offers, matching), @leaf(:read_rows, 14.0)]),
    @work(18.0 + 4.0 * F64(@items)),
  ])
}

fn Visit.reserve_stock(edit self) -> Call {
  locks = @leaves(@items, :lock_row, 38.0)
  var steps: List<Step> = [@work(9.0)]
  if @release.includes(:serial_locks) {
    for lock in locks { steps.push(:wait([lock])) }
  } else {
    steps.push(:wait(locks))
  }

  steps.push(@work(6.0))
  Call(:reserve_stock, steps)
}

fn Visit.find_rates(edit self) -> Call {
  asked = Call(:find_rates, [@work(6.0), :wait(@leaves(2, :quote_rate, 115.0)), @work(5.0)])
  cached = @leaf(:find_rates, 12.0)
  is_hit = @rng.chance(0.85)
  if @release.includes(:cached_rates) and is_hit { cached } else { asked }
}

fn Visit.suggest_extras(edit self) -> Call {
  pace = if @release.includes(:quick_recommender) { 0.7 } else { 1.0 }
  Call(:suggest_extras, [
    @work(7.0 * pace),
    :wait(@leaves(6, :score_products, 66.0 * pace)),
    @work(6.0 * pace),
  ])
}

fn Visit.assess_risk(edit self) -> Call {
  @query(:assess_risk, if @release.includes(:big_fraud_model) { 185.0 } else { 85.0 })
}

fn Visit.authorize_card(edit self) -> Call {
  var steps: List<Step> = [@work(9.0)]

  // Now and then the bank times out, and has to be asked again.
  if @rng.chance(0.04) { steps.push(:wait([@leaf(:approve_charge, 330.0)])) }
  steps.push(:wait([@leaf(:approve_charge, 140.0)]))
  steps.push(@work(6.0))
  Call(:authorize_card, steps)
}

fn Visit.create_order(edit self) -> Call {
  Call(:create_order, [
    @work(11.0),
    :wait([@leaf(:write_rows, 20.0)]),
    :send(@leaf(:send_receipt, 130.0)),
    @work(4.0),
  ])
}

// A call that reads from the database, and works for about `typical` in all.
fn Visit.query(edit self, operation: Operation, typical: F64) -> Call {
  Call(operation, [@work(typical * 0.25), :wait([@leaf(:read_rows, 11.0)]), @work(typical * 0.75)])
}

fn Visit.leaves(edit self, count: Int, operation: Operation, typical: F64) -> List<Call> {
  var calls = List<Call>()
  for _ in 0..count { calls.push(@leaf(operation, typical)) }
  calls
}

fn Visit.leaf(edit self, operation: Operation, typical: F64) -> Call {
  Call(operation, [@work(typical)])
}

// Latencies are drawn from a log-normal curve, which has a long tail as real ones do.
fn Visit.work(edit self, typical: F64) -> Step {
  ticks = typical * F64(ticks_per_ms) * (0.22 * @rng.normal()).exp()
  :work(ticks.round().to_int() else panic("a latency is a modest number"))
}
