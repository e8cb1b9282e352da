// What speedups would do to a whole selection of requests.
import ./chains { waited_for }
import ./profiles { waits, waits_add_up }
import ./replays { Cuts, Percent, Speedup, call_time, replay, replayed_duration, saved_by }
import ./requests { Request, are_numbered_in_order, profile_of }
import ./savings { deeper_is_no_worse, never_slower, saves_at_most_its_share }
import ./services { Service }
import ./traces { Call, Ticks }

// The slider moves in these steps, and the curve has a point at each.
pub const cut_step = 5
const curve_size = 100 / cut_step + 1

pub fn replayed_durations(requests: [Request], cuts: Cuts) -> List<Ticks> {
  claim result.size == requests.size
  claim every i in 0..requests.size { result[i] == call_time(requests[i].trace, cuts) }
  claim result.sum(time => Int(time)) == requests.sum(request => call_time(request.trace, cuts))

  requests.map(request => replayed_duration(request.trace, cuts))
}

// What each request saves at each step of one service's slider, by the request's number. Replaying
// is too slow to repeat as a brush moves, so it's done once and then added up for each selection.
pub type Gains {
  by_request: Map<Int, List<Int>>,
  requests: ProofOnly<List<Request>>,
  service: ProofOnly<Service>,
}
  claim every request in @requests {
    @by_request.get(request.number) is some(gains) and are_gains_of(gains, request.trace, @service)
  }

pub fn Gains.new(requests: [Request], service: Service) -> Gains {
  // Two requests with one number would be given the same gains.
  require are_numbered_in_order(requests)
  claim identical(result.requests, requests) and result.service == service

  Gains {
    by_request: Map.of(requests, request => (request.number, gains_of(request.trace, service))),
    requests: proof_only(requests),
    service: proof_only(service),
  }
}

// What replaying a trace saves at one step of the slider.
spec fn saved_at(trace: Call, service: Service, step: Int) -> Int {
  require 0 <= step < curve_size

  saved_by(trace, Speedup { service, cut: step * cut_step }.alone())
}

spec fn are_gains_of(gains: [Int], trace: Call, service: Service) -> Bool {
  gains.size == curve_size
    and every step in 0..curve_size { gains[step] == saved_at(trace, service, step) }
}

fn gains_of(trace: Call, service: Service) -> List<Int> {
  claim are_gains_of(result, trace, service)

  List.filled_by(curve_size, i => {
    trace.duration
      - replayed_duration(trace, Speedup { service, cut: Percent(i * cut_step) }.alone())
  })
}

// Returns the total time that's saved at each step of the slider, from no cut to a whole one.
pub fn Gains.curve(self, selected: [Request]) -> List<Int> {
  spec were_replayed = every request in selected { @requests.has(request) }
  claim (result.size - 1) * cut_step == 100
  claim if were_replayed {
    every step in 0..curve_size {
      result[step] == selected.sum(request => saved_at(request.trace, @service, step))
    }
  }

  var totals = List.filled(curve_size, 0)
  for at, request in selected {
    invariant if were_replayed {
      every step in 0..curve_size {
        totals[step] == selected[..at].sum(done => saved_at(done.trace, @service, step))
      }
    }

    gains = @by_request.get(request.number) else panic("a selection is of the replayed requests")
    for i, gain in gains { totals[i] += gain }
  }

  totals
}

// For any selection, the curve agrees with the replayed histogram at each step of the slider, and
// ends at the ranking's "Can save".
pub proof fn curve_is_of_the_replays(gains: Gains, selected: [Request], step: Int) {
  require every request in selected { gains.requests.has(request) }
  require 0 <= step < curve_size

  spec speedup = Speedup { service: gains.service, cut: step * cut_step }
  claim if gains.curve(selected) returns curve
      and profile_of(selected) returns profile
      and replayed_durations(selected, speedup.alone()) returns replayed {
    curve[step] == profile.duration - replayed.sum(time => Int(time))
      and curve[curve_size - 1] == profile.best_gain(gains.service)
  }

  prove every count in 0..=selected.size {
    first = selected[..count]
    first.sum(request => saved_at(request.trace, gains.service, step))
      == first.sum(request => request.trace.duration)
        - first.sum(request => call_time(request.trace, speedup.alone()))
  }
}

// The curve never falls, and stays between nothing and the straight line that's drawn beside it.
pub proof fn curve_is_under_its_line(selected: [Request], service: Service, step: Int) {
  require 0 <= step < curve_size

  spec gain = selected.sum(request => saved_at(request.trace, service, step))
  spec waited = selected.sum(request => waited_for(request.trace, service))
  claim 0 <= gain * 100 <= waited * (step * cut_step)
  claim step == 0 or gain >= selected.sum(request => saved_at(request.trace, service, step - 1))

  if selected.last() is some(last) {
    speedup = Speedup { service, cut: step * cut_step }
    curve_is_under_its_line(selected[..selected.size - 1], service, step)
    never_slower(last.trace, speedup.alone())
    saves_at_most_its_share(last.trace, speedup)
    if step > 0 {
      deeper_is_no_worse(
        last.trace,
        Speedup { service, cut: (step - 1) * cut_step }.alone(),
        speedup.alone(),
      )
    }
  }
}

// How much longer the requests wait for a service after some cuts, in total.
pub data Shift { key service: Service, change: Int }

spec fn change_in_wait(requests: [Request], cuts: Cuts, service: Service) -> Int {
  requests.sum(request => waited_for(replay(request.trace, cuts), service))
    - requests.sum(request => waited_for(request.trace, service))
}

spec fn change_in_duration(requests: [Request], cuts: Cuts) -> Int {
  requests.sum(request => call_time(request.trace, cuts))
    - requests.sum(request => request.trace.duration)
}

// Returns the `leading` services in their order, and then the others whose wait changes, with the
// largest first.
pub fn shifts(requests: [Request], cuts: Cuts, leading: [Service]) -> List<Shift> {
  claim every shift in result {
    shift.change == change_in_wait(requests, cuts, shift.service)
  }

  claim every service in Service.all {
    if leading.has(service) or change_in_wait(requests, cuts, service) != 0 {
      any shift in result { shift.service == service }
    }
  }

  // The shifts add up exactly to the change in the requests' durations.
  claim result.sum(shift => shift.change) == change_in_duration(requests, cuts)

  var found = all_shifts(requests, cuts)
  found.retain(shift => shift.change != 0 or leading.has(shift.service))
  found.sorted_by(shift => (leading.find(shift.service) else leading.size, -shift.change))
}

fn all_shifts(requests: [Request], cuts: Cuts) -> List<Shift> {
  claim result.size == Service.all.size
  claim every at, shift in result {
    shift.service == Service.all[at]
      and shift.change == change_in_wait(requests, cuts, shift.service)
  }

  claim result.sum(shift => shift.change) == change_in_duration(requests, cuts)

  recorded = profile_of(requests)
  proof waits_add_up(recorded)
  var found = Service.all.map(service => Shift { service, change: -recorded.waited_on(service) })
  for count, request in requests {
    invariant found.size == Service.all.size
    invariant every at, shift in found {
      shift.service == Service.all[at]
        and shift.change + recorded.waited_on(shift.service)
          == requests[..count].sum(done => waited_for(replay(done.trace, cuts), shift.service))
    }

    invariant found.sum(shift => shift.change) + recorded.duration
      == requests[..count].sum(done => call_time(done.trace, cuts))

    for at, time in waits(replay(request.trace, cuts)) { found[at].change += time }
  }

  found
}
