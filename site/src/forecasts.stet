// What a speedup would do to a whole selection of requests.
import ./profiles { waits }
import ./replays { Percent, Speedup, call_time, replay, replayed_duration }
import ./requests { Request, profile_of }
import ./services { Service }
import ./traces { Call, Ticks }

// The slider moves in these steps, and the curve has a point at each.
pub const cut_step = 5
const curve_size = 100 / cut_step + 1

pub fn replayed_durations(requests: [Request], speedup: Speedup) -> List<Ticks> {
  claim result.size == requests.size
  claim every i in 0..requests.size { result[i] == call_time(requests[i].trace, speedup) }

  requests.map(request => replayed_duration(request.trace, speedup))
}

// What each request saves at each step of one service's slider, by the request's number. Replaying
// is too slow to repeat as a brush moves, so it's done once and then added up for each selection.
pub type Gains { by_request: Map<Int, List<Int>> }

pub fn Gains.new(requests: [Request], service: Service) -> Gains {
  Gains {
    by_request: Map.of(requests, request => (request.number, gains_of(request.trace, service))),
  }
}

fn gains_of(trace: Call, service: Service) -> List<Int> {
  List.filled_by(curve_size, i => {
    trace.duration - replayed_duration(trace, Speedup { service, cut: Percent(i * cut_step) })
  })
}

// Returns the total time that's saved at each step of the slider, from no cut to a whole one.
pub fn Gains.curve(self, selected: [Request]) -> List<Int> {
  var totals = List.filled(curve_size, 0)
  for request in selected {
    gains = @by_request.get(request.number) else panic("a selection is of the replayed requests")
    for i, gain in gains { totals[i] += gain }
  }

  totals
}

// How much longer the requests wait for a service after a speedup, in total.
pub data Shift { key service: Service, change: Int }

// Returns the service that was sped up, and then those that take its place on the chains, with the
// largest first.
pub fn shifts(requests: [Request], speedup: Speedup) -> List<Shift> {
  recorded = profile_of(requests)
  var found = Service.all.map(service => Shift { service, change: -recorded.waited_on(service) })
  for request in requests {
    for at, time in waits(replay(request.trace, speedup)) { found[at].change += time }
  }

  found.retain(shift => shift.change != 0 or shift.service == speedup.service)
  found.sorted_by(shift => (shift.service != speedup.service, -shift.change))
}
