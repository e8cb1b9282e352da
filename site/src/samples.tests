// Traces for the other tests to use.
import ./plans { Plan }
import ./replays { Percent, Speedup }
import ./requests { Request }
import ./services { Operation }
import ./traces { Call, Step, Ticks }

pub fn leaf(operation: Operation, time: Ticks) -> Call { Call(operation, [:work(time)]) }

// A request that's small enough to work out by hand. It takes 130 ticks.
//
//     Checkout     0-10, and 110-130
//       Pricing    10-40, and 90-110
//         Database 40-90
//       Shipping   10-90
//       Email      110-610, which nobody waits for
pub fn small_order() -> Call {
  pricing = Call(:quote_prices, [:work(30), :wait([leaf(:read_rows, 50)]), :work(20)])
  Call(:place_order, [
    :work(10),
    :wait([pricing, leaf(:find_rates, 80)]),
    :send(leaf(:send_receipt, 500)),
    :work(20),
  ])
}

pub fn numbered(traces: [Call]) -> List<Request> {
  List.filled_by(traces.size, at => Request(at + 1, :baseline, traces[at]))
}

pub fn two_orders() -> List<Request> { numbered([small_order(), small_order()]) }

// Generated traces have few operations and short times, so that ties and repeats are common.
pub type Kind = Int where 0 <= it < 5
pub type Brief = Int where 0 <= it <= 12
pub type Move = work(Brief) | wait(List<Sketch>) | send(Sketch)
pub data Sketch { kind: Kind, moves: List<Move> }

// Two of these are one service's.
pub const operations: List<Operation> = [
  :quote_prices, :find_rates, :quote_rate, :read_rows, :lock_row,
]

pub fn Sketch.call(self) -> Call { Call(operations[@kind], @moves.map(move => move.step())) }

fn Move.step(self) -> Step {
  match self {
    :work(time) => :work(time)
    :wait(sketches) => :wait(sketches.map(sketch => sketch.call()))
    :send(sketch) => :send(sketch.call())
  }
}

// A generated speedup, of a service that sketches have.
pub data Tweak { kind: Kind, cut: Percent }

pub fn Tweak.speedup(self) -> Speedup { Speedup { service: operations[@kind].service, cut: @cut } }

// A cut of 0% is passed over, since the page has no way to keep one.
pub fn plan_of(speedups: [Speedup]) -> Plan {
  var plan = Plan()
  for speedup in speedups.filter(tried => tried.cut > 0) { plan.keep(speedup) }
  plan
}
