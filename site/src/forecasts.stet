// What a speedup would do to a whole selection of requests.
import ./profiles { waits }
import ./replays { Percent, Speedup, call_time, replay, replayed_duration }
import ./requests { Request, profile_of }
import ./services { Service }
import ./traces { Ticks }

// The slider moves in these steps, and the curve has a point at each.
pub const cut_step = 5

pub fn replayed_durations(requests: [Request], speedup: Speedup) -> List<Ticks> {
  claim result.size == requests.size
  claim every i in 0..requests.size { result[i] == call_time(requests[i].trace, speedup) }

  requests.map(request => replayed_duration(request.trace, speedup))
}

// Returns the total time that's saved at each step of the slider, from no cut to a whole one.
pub fn gain_curve(requests: [Request], service: Service) -> List<Int> {
  var gains = List<Int>()
  for cut in 0..=100 by cut_step {
    speedup = Speedup { service, cut: Percent(cut) }
    gains.push(
      requests.sum(request => request.trace.duration - replayed_duration(request.trace, speedup))
    )
  }

  gains
}

// How much longer the requests wait for a service after a speedup, in total.
pub data Shift { key service: Service, change: Int }

// Returns the service that was sped up, and then those that take its place on the chains, with the
// largest first.
pub fn shifts(requests: [Request], speedup: Speedup) -> List<Shift> {
  recorded = profile_of(requests)
  var found = Service.all.map(service => Shift { service, change: -recorded.waited_on(service) })
  for request in requests {
    for at, time in waits(replay(request.trace, speedup)) { found[at].change += time }
  }

  found.retain(shift => shift.change != 0 or shift.service == speedup.service)
  found.sorted_by(shift => (shift.service != speedup.service, -shift.change))
}
