// "How the wait moves": which services a selection waits for more after some cuts, and which less.
import ./chains { waited_for }
import ./profiles { waits, waits_add_up }
import ./replays { Cuts, replay }
import ./requests { Request, profile_of, recorded_time, total_time }
import ./services { Service }

// How much longer the requests wait for a service after some cuts, in total.
pub data Shift { key service: Service, change: Int }

spec fn change_in_wait(requests: [Request], cuts: Cuts, service: Service) -> Int {
  requests.sum(request => waited_for(replay(request.trace, cuts), service))
    - requests.sum(request => waited_for(request.trace, service))
}

spec fn change_in_duration(requests: [Request], cuts: Cuts) -> Int {
  total_time(requests, cuts) - recorded_time(requests)
}

// Returns the `leading` services in their order, and then the others whose wait changes, with the
// largest first.
pub fn shifts(requests: [Request], cuts: Cuts, leading: [Service]) -> List<Shift> {
  claim every shift in result {
    shift.change == change_in_wait(requests, cuts, shift.service)
  }

  claim every service in Service.all {
    if leading.has(service) or change_in_wait(requests, cuts, service) != 0 {
      any shift in result { shift.service == service }
    }
  }

  // The shifts add up exactly to the change in the requests' durations.
  claim result.sum(shift => shift.change) == change_in_duration(requests, cuts)

  var found = all_shifts(requests, cuts)
  found.retain(shift => shift.change != 0 or leading.has(shift.service))
  found.sorted_by(shift => (leading.find(shift.service) else leading.size, -shift.change))
}

fn all_shifts(requests: [Request], cuts: Cuts) -> List<Shift> {
  claim result.size == Service.all.size
  claim every at, shift in result {
    shift.service == Service.all[at]
      and shift.change == change_in_wait(requests, cuts, shift.service)
  }

  claim result.sum(shift => shift.change) == change_in_duration(requests, cuts)

  recorded = profile_of(requests)
  proof waits_add_up(recorded)
  var found = Service.all.map(service => Shift { service, change: -recorded.of(service).waited })
  for count, request in requests {
    invariant found.size == Service.all.size
    invariant every at, shift in found {
      shift.service == Service.all[at]
        and shift.change + recorded.of(shift.service).waited
          == requests[..count].sum(done => waited_for(replay(done.trace, cuts), shift.service))
    }

    invariant found.sum(shift => shift.change) + recorded.duration
      == total_time(requests[..count], cuts)

    for at, time in waits(replay(request.trace, cuts)) { found[at].change += time }
  }

  found
}
