// A request is a trace, with what the dashboard needs to know about it.
import ./chains { waited_for }
import ./merging { Branch, Node, are_end_to_end, solid_time }
import ./profiles { Profile }
import ./releases { Release }
import ./replays { Cuts, call_time, instant, instant_side, saved_by }
import ./services { Service, Side }
import ./traces { Call }
import ./work { work_in }

// The profile is worked out once, so that a brush only has to add profiles up. Both it and the
// trace are frozen, so that a selection shares them.
pub type Request {
  pub readonly number: Int,
  pub readonly release: Release,
  pub readonly trace: Frozen<Call>,
  profile: Frozen<Profile>,
}
  claim @profile.requests == 1 and @profile.duration == @trace.duration
  claim every service: Service { @profile.of(service).waited == waited_for(@trace, service) }
  claim every service: Service { @profile.of(service).work == work_in(@trace, service) }
  claim every service: Service {
    @profile.of(service).can_save == saved_by(@trace, instant(service))
  }
  claim every side: Side {
    @profile.side_can_save[Int(side)] == saved_by(@trace, instant_side(side))
  }

pub fn Request.new(number: Int, release: Release, take trace: Call) -> Request {
  profile = Frozen.of(Profile(trace))
  Request { number, release, trace: Frozen.of(trace), profile }
}

pub fn are_numbered_in_order(requests: [Request]) -> Bool {
  every at, request in requests { request.number == at + 1 }
}

// How long the requests take in all, as recorded and then as replayed with some cuts.
pub spec fn recorded_time(requests: [Request]) -> Int {
  requests.sum(request => request.trace.duration)
}

pub spec fn total_time(requests: [Request], cuts: Cuts) -> Int {
  requests.sum(request => call_time(request.trace, cuts))
}

pub fn profile_of(requests: [Request]) -> Profile {
  claim result.requests == requests.size
  claim result.duration == recorded_time(requests)
  claim every service: Service {
    result.of(service).waited == requests.sum(request => waited_for(request.trace, service))
  }

  claim every service: Service {
    result.of(service).work == requests.sum(request => work_in(request.trace, service))
  }

  // "Can save" is just what replaying these requests with a whole cut saves.
  claim every service: Service {
    result.of(service).can_save
      == requests.sum(request => saved_by(request.trace, instant(service)))
  }

  // A total's is what replaying them with a whole cut to each of its services saves.
  claim every side: Side {
    result.side_can_save[Int(side)]
      == requests.sum(request => saved_by(request.trace, instant_side(side)))
  }

  var total = Profile.empty()
  for at, request in requests {
    invariant total.requests == at and total.duration == recorded_time(requests[..at])

    total = total.plus(request.profile)
  }

  total
}

// Returns the rows that the page draws for the merged tree.
pub fn merged_branches(requests: [Request]) -> List<Branch> {
  // The solid parts make up the whole request, and give each service the same wait as the ranking.
  claim result.sum(row => row.own) == recorded_time(requests)
  claim are_end_to_end(result, 0, recorded_time(requests))
  claim every service: Service {
    solid_time(result, service) == requests.sum(request => waited_for(request.trace, service))
  }

  merged_tree(requests).branches()
}

fn merged_tree(requests: [Request]) -> Node {
  claim result.waited == recorded_time(requests)
  claim every service: Service {
    result.waited_on(service) == requests.sum(request => waited_for(request.trace, service))
  }

  var root = Node(:place_order)
  for request in requests { root.add(request.trace) }

  root
}
