// Adds up where the time of some requests went, service by service.
import fields
import ./chains { critical_chain, time_in, waited_for }
import ./replays { Speedup, instant, instant_side, no_cuts, replayed_duration, saved_by }
import ./savings {
  adds_at_most_its_share, deeper_is_no_worse, nothing_saves_nothing, side_saves_at_most_its_wait,
}
import ./services { Service, Side }
import ./traces { Call }
import ./work { waits_only_for_work, work_by_service, work_in }

const service_count = Service.all.size

// The ranking's three figures. `waited` is a service's time on critical chains, `work` is all of
// its own work, and `can_save` is what would be saved if that work took no time at all.
pub data Times { waited: Int, work: Int, can_save: Int }

pub Times is fields.Fields

// The first three lists have a total for each service. A side's `can_save` is for all of its
// services at once, which can't be found from their own, so it has a list too.
pub type Profile {
  pub readonly requests: Int,
  pub readonly duration: Int,
  waited: List<Int>,
  work: List<Int>,
  can_save: List<Int>,
  pub readonly side_can_save: List<Int>,
}
  claim @waited.size == service_count
    and @work.size == service_count
    and @can_save.size == service_count
    and @side_can_save.size == Side.all.size
  // All of the requests' time is put down to some service, and none of it twice.
  claim @waited.sum() == @duration
  // Nobody is promised more than they were waited for, or waited for longer than they worked.
  claim every at in 0..service_count { 0 <= @can_save[at] <= @waited[at] <= @work[at] }
  // A side is promised no more than its wait, and no less than any one of its services is.
  claim every side: Side { @side_can_save[Int(side)] <= side_sum(@waited, side) }
  claim every service: Service {
    @can_save[Int(service)] <= @side_can_save[Int(service.side())]
  }
  claim @requests >= 0

pub fn Profile.empty() -> Profile {
  side_can_save = List.filled(Side.all.size, 0)
  Profile {
    requests: 0,
    duration: 0,
    waited: zeros(),
    work: zeros(),
    can_save: zeros(),
    side_can_save,
  }
}

pub fn Profile.new(trace: Call) -> Profile {
  claim result.requests == 1 and result.duration == trace.duration
  claim every service: Service { result.of(service).waited == waited_for(trace, service) }
  claim every service: Service { result.of(service).work == work_in(trace, service) }
  claim every service: Service {
    result.of(service).can_save == saved_by(trace, instant(service))
  }

  claim every side: Side {
    result.side_can_save[Int(side)] == saved_by(trace, instant_side(side))
  }

  waited = waits(trace)
  work = work_by_service(trace)
  can_save = Service.all.map(service => trace.duration - replayed_duration(trace, instant(service)))
  side_can_save =
    Side.all.map(side => trace.duration - replayed_duration(trace, instant_side(side)))
  proof figures_are_in_order(trace, waited)
  Profile { requests: 1, duration: trace.duration, waited, work, can_save, side_can_save }
}

pub fn Profile.plus(self, other: Profile) -> Profile {
  claim result.duration == @duration + other.duration
  claim every service: Service {
    result.of(service).waited == @of(service).waited + other.of(service).waited
      and result.of(service).work == @of(service).work + other.of(service).work
      and result.of(service).can_save == @of(service).can_save + other.of(service).can_save
  }

  claim every side: Side {
    result.side_can_save[Int(side)] == @side_can_save[Int(side)] + other.side_can_save[Int(side)]
  }

  Profile {
    requests: @requests + other.requests,
    duration: @duration + other.duration,
    waited: add_each(@waited, other.waited),
    work: add_each(@work, other.work),
    can_save: add_each(@can_save, other.can_save),
    side_can_save: add_each(@side_can_save, other.side_can_save),
  }
}

pub fn Profile.of(self, service: Service) -> Times {
  at = Int(service)
  Times { waited: @waited[at], work: @work[at], can_save: @can_save[at] }
}

pub fn Profile.of_side(self, side: Side) -> Times {
  claim result.waited == side_sum(@waited, side) and result.work == side_sum(@work, side)
  claim result.can_save == @side_can_save[Int(side)]
  claim 0 <= result.can_save <= result.waited <= result.work

  services = Service.all.filter(service => service.side() == side)
  Times {
    waited: services.sum(service => @of(service).waited),
    work: services.sum(service => @of(service).work),
    can_save: @side_can_save[Int(side)],
  }
}

spec fn side_sum(totals: [Int], side: Side) -> Int {
  require totals.size == service_count

  Service.all.sum(service => if service.side() == side { totals[Int(service)] } else { 0 })
}

// One trace's figures are in the order that a Profile claims for them.
proof fn figures_are_in_order(trace: Call, waited: [Int]) {
  require waited.size == service_count
  require every service: Service { waited[Int(service)] == waited_for(trace, service) }
  claim every service: Service {
    0 <= saved_by(trace, instant(service)) <= waited_for(trace, service) <= work_in(trace, service)
      and saved_by(trace, instant(service)) <= saved_by(trace, instant_side(service.side()))
  }

  claim every side: Side {
    saved_by(trace, instant_side(side)) <= side_sum(waited, side)
  }

  nothing_saves_nothing(trace)
  prove every service: Service {
    0 <= saved_by(trace, instant(service)) <= waited_for(trace, service) <= work_in(trace, service)
      and saved_by(trace, instant(service)) <= saved_by(trace, instant_side(service.side()))
  } by {
    deeper_is_no_worse(trace, no_cuts, instant(service))
    adds_at_most_its_share(trace, no_cuts, Speedup { service, cut: 100 })
    waits_only_for_work(trace, service)
    deeper_is_no_worse(trace, instant(service), instant_side(service.side()))
  }

  prove every side: Side {
    saved_by(trace, instant_side(side)) <= side_sum(waited, side)
  } by {
    side_saves_at_most_its_wait(trace, side)
    sum_same(
      Service.all,
      service => if service.side() == side { waited[Int(service)] } else { 0 },
      service => if service.side() == side { waited_for(trace, service) } else { 0 },
    )
  }
}

pub proof fn waits_add_up(profile: Profile) {
  claim Service.all.sum(service => profile.of(service).waited) == profile.duration
}

// Every service is in just one total: Bank and Carrier outside, and all of the rest in the shop.
// `of_side` claims to give just these sums.
pub proof fn sides_add_up(profile: Profile) {
  claim side_sum(profile.waited, :outside) == profile.of(:bank).waited + profile.of(:carrier).waited
  claim side_sum(profile.waited, :shop) + side_sum(profile.waited, :outside) == profile.duration
  claim side_sum(profile.work, :outside) == profile.of(:bank).work + profile.of(:carrier).work
  claim side_sum(profile.work, :shop) + side_sum(profile.work, :outside)
    == Service.all.sum(service => profile.of(service).work)
}

// Returns each service's time on the trace's critical chain.
pub fn waits(trace: Call) -> List<Int> {
  claim result.size == service_count and result.sum() == trace.duration
  claim every service: Service { result[Int(service)] == waited_for(trace, service) }

  chain = critical_chain(trace)
  var totals = zeros()
  for at, piece in chain {
    invariant every service: Service { totals[Int(service)] == time_in(chain[..at], service) }

    totals[Int(piece.service)] += piece.duration()
  }

  totals
}

fn add_each(left: [Int], right: [Int]) -> List<Int> {
  require left.size == right.size
  claim result.size == left.size and result.sum() == left.sum() + right.sum()
  claim every i in 0..left.size { result[i] == left[i] + right[i] }

  List.filled_by(left.size, i => left[i] + right[i])
}

fn zeros() -> List<Int> { List.filled(service_count, 0) }
