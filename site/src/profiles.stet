// Adds up where the time of some requests went, service by service.
import ./chains { critical_chain, time_in, waited_for }
import ./replays { Speedup, instant, instant_side, no_cuts, replayed_duration, saved_by }
import ./savings {
  adds_at_most_its_share, deeper_is_no_worse, nothing_saves_nothing, side_saves_at_most_its_wait,
}
import ./services { Service, Side }
import ./traces { Call }
import ./work { waits_only_for_work, work_by_service, work_in }

const service_count = Service.all.size

// Each list has a total for each service. `waited` is its time on critical chains, `busy` is all
// of its work, and `gain` is what would be saved if its work took no time at all.
// `side_gain` instead has one for each side: the gain if all of its services took none at once,
// which can't be found from their own gains.
pub type Profile {
  pub readonly requests: Int,
  pub readonly duration: Int,
  waited: List<Int>,
  busy: List<Int>,
  gain: List<Int>,
  side_gain: List<Int>,
}
  claim @waited.size == service_count
    and @busy.size == service_count
    and @gain.size == service_count
    and @side_gain.size == Side.all.size
  // All of the requests' time is put down to some service, and none of it twice.
  claim @waited.sum() == @duration
  // Nobody is promised more than they were waited for, or waited for longer than they worked.
  claim every at in 0..service_count { 0 <= @gain[at] <= @waited[at] <= @busy[at] }
  // A side is promised no more than its wait, and no less than any one of its services is.
  claim every side: Side { @side_gain[Int(side)] <= side_sum(@waited, side) }
  claim every service: Service { @gain[Int(service)] <= @side_gain[Int(service.side())] }
  claim @requests >= 0

pub fn Profile.empty() -> Profile {
  side_gain = List.filled(Side.all.size, 0)
  Profile { requests: 0, duration: 0, waited: zeros(), busy: zeros(), gain: zeros(), side_gain }
}

pub fn Profile.new(trace: Call) -> Profile {
  claim result.requests == 1 and result.duration == trace.duration
  claim every service: Service { result.waited_on(service) == waited_for(trace, service) }
  claim every service: Service { result.work_of(service) == work_in(trace, service) }
  claim every service: Service {
    result.best_gain(service) == saved_by(trace, instant(service))
  }

  claim every side: Side {
    result.joint_gain(side) == saved_by(trace, instant_side(side))
  }

  waited = waits(trace)
  busy = work_by_service(trace)
  gain = Service.all.map(service => trace.duration - replayed_duration(trace, instant(service)))
  side_gain = Side.all.map(side => trace.duration - replayed_duration(trace, instant_side(side)))
  proof figures_are_in_order(trace, waited)
  Profile { requests: 1, duration: trace.duration, waited, busy, gain, side_gain }
}

pub fn Profile.plus(self, other: Profile) -> Profile {
  claim result.duration == @duration + other.duration
  claim every service: Service {
    result.waited_on(service) == @waited_on(service) + other.waited_on(service)
      and result.work_of(service) == @work_of(service) + other.work_of(service)
      and result.best_gain(service) == @best_gain(service) + other.best_gain(service)
  }

  claim every side: Side {
    result.joint_gain(side) == @joint_gain(side) + other.joint_gain(side)
  }

  Profile {
    requests: @requests + other.requests,
    duration: @duration + other.duration,
    waited: add_each(@waited, other.waited),
    busy: add_each(@busy, other.busy),
    gain: add_each(@gain, other.gain),
    side_gain: add_each(@side_gain, other.side_gain),
  }
}

pub fn Profile.waited_on(self, service: Service) -> Int { @waited[Int(service)] }
pub fn Profile.work_of(self, service: Service) -> Int { @busy[Int(service)] }
pub fn Profile.best_gain(self, service: Service) -> Int { @gain[Int(service)] }

pub fn Profile.joint_wait(self, side: Side) -> Int {
  claim result == side_sum(@waited, side)

  Service.all.sum(service => if service.side() == side { @waited_on(service) } else { 0 })
}

pub fn Profile.joint_work(self, side: Side) -> Int {
  claim result == side_sum(@busy, side) and result >= side_sum(@waited, side)

  Service.all.sum(service => if service.side() == side { @work_of(service) } else { 0 })
}

pub fn Profile.joint_gain(self, side: Side) -> Int {
  claim result >= 0

  @side_gain[Int(side)]
}

spec fn side_sum(totals: [Int], side: Side) -> Int {
  require totals.size == service_count

  Service.all.sum(service => if service.side() == side { totals[Int(service)] } else { 0 })
}

// One trace's figures are in the order that a Profile claims for them.
proof fn figures_are_in_order(trace: Call, waited: [Int]) {
  require waited.size == service_count
  require every service: Service { waited[Int(service)] == waited_for(trace, service) }
  claim every service: Service {
    0 <= saved_by(trace, instant(service)) <= waited_for(trace, service) <= work_in(trace, service)
      and saved_by(trace, instant(service)) <= saved_by(trace, instant_side(service.side()))
  }

  claim every side: Side {
    saved_by(trace, instant_side(side)) <= side_sum(waited, side)
  }

  nothing_saves_nothing(trace)
  prove every service: Service {
    0 <= saved_by(trace, instant(service)) <= waited_for(trace, service) <= work_in(trace, service)
      and saved_by(trace, instant(service)) <= saved_by(trace, instant_side(service.side()))
  } by {
    deeper_is_no_worse(trace, no_cuts, instant(service))
    adds_at_most_its_share(trace, no_cuts, Speedup { service, cut: 100 })
    waits_only_for_work(trace, service)
    deeper_is_no_worse(trace, instant(service), instant_side(service.side()))
  }

  prove every side: Side {
    saved_by(trace, instant_side(side)) <= side_sum(waited, side)
  } by {
    side_saves_at_most_its_wait(trace, side)
    sum_same(
      Service.all,
      service => if service.side() == side { waited[Int(service)] } else { 0 },
      service => if service.side() == side { waited_for(trace, service) } else { 0 },
    )
  }
}

pub proof fn waits_add_up(profile: Profile) {
  claim Service.all.sum(service => profile.waited_on(service)) == profile.duration
}

// Every service is in just one total: Bank and Carrier outside, and all of the rest in the shop.
pub proof fn sides_add_up(profile: Profile) {
  claim profile.joint_wait(:outside) == profile.waited_on(:bank) + profile.waited_on(:carrier)
  claim profile.joint_wait(:shop) + profile.joint_wait(:outside) == profile.duration
  claim profile.joint_work(:outside) == profile.work_of(:bank) + profile.work_of(:carrier)
  claim profile.joint_work(:shop) + profile.joint_work(:outside)
    == Service.all.sum(service => profile.work_of(service))
}

// Returns each service's time on the trace's critical chain.
pub fn waits(trace: Call) -> List<Int> {
  claim result.size == service_count and result.sum() == trace.duration
  claim every service: Service { result[Int(service)] == waited_for(trace, service) }

  chain = critical_chain(trace)
  var totals = zeros()
  for at, piece in chain {
    invariant every service: Service { totals[Int(service)] == time_in(chain[..at], service) }

    totals[Int(piece.service)] += piece.duration()
  }

  totals
}

fn add_each(left: [Int], right: [Int]) -> List<Int> {
  require left.size == right.size
  claim result.size == left.size and result.sum() == left.sum() + right.sum()
  claim every i in 0..left.size { result[i] == left[i] + right[i] }

  List.filled_by(left.size, i => left[i] + right[i])
}

fn zeros() -> List<Int> { List.filled(service_count, 0) }
