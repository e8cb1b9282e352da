// The gain curve, which is what each step of one service's slider saves a selection of requests.
import ./caches { Cache, were_replayed }
import ./profiles { waits }
import ./replayed_chains { leaves_its_wait, wait_left }
import ./replays {
  Cuts, Percent, Speedup, call_time, instant, no_cuts, replay, replayed_duration, saved_by,
}
import ./requests { Request, profile_of, recorded_time, total_time }
import ./savings { adds_at_most_its_share, deeper_is_no_worse, nothing_saves_nothing }
import ./services { Service }
import ./timings { replayed_durations }
import ./traces { Call }

// The slider moves in these steps, and the curve has a point at each.
pub const cut_step = 5
const curve_size = 100 / cut_step + 1

// What one service's slider adds to some other cuts, for every request.
pub type Gains {
  prospects: Cache<Prospect>,
  requests: ProofOnly<List<Request>>,
  others: ProofOnly<Cuts>,
  service: ProofOnly<Service>,
}
  claim @others.to(@service) == 0
  claim every request in @requests {
    @prospects.find(request) is some(prospect) and prospect.is_of(request.trace, @others, @service)
  }

// A request's wait for the service once the other cuts are made, and what each step then saves.
data Prospect { waited: Int, gains: List<Int> }

pub fn Gains.new(requests: [Request], others: Cuts, service: Service) -> Gains {
  require others.to(service) == 0
  claim identical(result.requests, requests) and result.service == service
  claim result.others == others

  Gains {
    prospects: Cache(
      requests,
      requests.map(request => prospect_of(request.trace, others, service)),
    ),
    requests: proof_only(requests),
    others: proof_only(others),
    service: proof_only(service),
  }
}

// What one step of the slider saves a trace, on top of the other cuts.
spec fn saved_at(trace: Call, others: Cuts, service: Service, step: Int) -> Int {
  require 0 <= step < curve_size

  call_time(trace, others)
    - call_time(trace, others.including(Speedup { service, cut: step * cut_step }))
}

spec fn Prospect.is_of(self, trace: Call, others: Cuts, service: Service) -> Bool {
  @waited == wait_left(trace, others, service)
    and @gains.size == curve_size
    and every step in 0..curve_size { @gains[step] == saved_at(trace, others, service, step) }
}

fn prospect_of(trace: Call, others: Cuts, service: Service) -> Prospect {
  claim result.is_of(trace, others, service)

  left = replay(trace, others)
  proof leaves_its_wait(left, trace, others, service)
  gains = List.filled_by(curve_size, i => {
    speedup = Speedup { service, cut: Percent(i * cut_step) }
    left.duration - replayed_duration(trace, others.including(speedup))
  })

  Prospect { waited: waits(left)[Int(service)], gains }
}

// Returns the total time that's saved at each step of the slider, from no cut to a whole one.
pub fn Gains.curve(self, selected: [Request]) -> List<Int> {
  claim (result.size - 1) * cut_step == 100
  claim if were_replayed(selected, @requests) {
    every step in 0..curve_size {
      result[step] == selected.sum(request => saved_at(request.trace, @others, @service, step))
    }
  }

  var totals = List.filled(curve_size, 0)
  for at, request in selected {
    invariant if were_replayed(selected, @requests) {
      every step in 0..curve_size {
        totals[step] == selected[..at].sum(done => saved_at(done.trace, @others, @service, step))
      }
    }

    for i, gain in @prospects.of(request).gains { totals[i] += gain }
  }

  totals
}

// Returns the total wait for the service, which is where the curve's straight line ends.
pub fn Gains.whole_wait(self, selected: [Request]) -> Int {
  claim if were_replayed(selected, @requests) {
    result == selected.sum(request => wait_left(request.trace, @others, @service))
  }

  selected.sum(request => @prospects.of(request).waited)
}

// For any selection, the curve agrees with the replayed histogram at each step of the slider.
pub proof fn curve_is_of_the_replays(gains: Gains, selected: [Request], step: Int) {
  require were_replayed(selected, gains.requests)
  require 0 <= step < curve_size

  spec cuts = gains.others.including(Speedup { service: gains.service, cut: step * cut_step })
  claim if gains.curve(selected) returns curve
      and replayed_durations(selected, gains.others) returns before
      and replayed_durations(selected, cuts) returns after {
    curve[step] == before.sum(time => Int(time)) - after.sum(time => Int(time))
  }

  prove every count in 0..=selected.size {
    first = selected[..count]
    first.sum(request => saved_at(request.trace, gains.others, gains.service, step))
      == total_time(first, gains.others) - total_time(first, cuts)
  }
}

// With no other cuts, it goes by the recorded durations and ends at the ranking's "Can save".
pub proof fn lone_curve_is_of_the_recording(gains: Gains, selected: [Request], step: Int) {
  require were_replayed(selected, gains.requests)
  require 0 <= step < curve_size and identical(gains.others, no_cuts)

  spec speedup = Speedup { service: gains.service, cut: step * cut_step }
  claim if gains.curve(selected) returns curve
      and profile_of(selected) returns profile
      and replayed_durations(selected, speedup.alone()) returns replayed {
    curve[step] == profile.duration - replayed.sum(time => Int(time))
      and curve[curve_size - 1] == profile.of(gains.service).can_save
  }

  saves_alone(selected, gains.service, step)
  saves_alone(selected, gains.service, curve_size - 1)

  // The slider's last step is the whole cut that "Can save" goes by.
  prove identical(instant(gains.service), Speedup { service: gains.service, cut: 100 }.alone())
}

proof fn saves_alone(selected: [Request], service: Service, step: Int) {
  require 0 <= step < curve_size

  spec cuts = Speedup { service, cut: step * cut_step }.alone()
  spec saved = selected.sum(request => saved_at(request.trace, no_cuts, service, step))
  claim saved == selected.sum(request => saved_by(request.trace, cuts))
  claim saved == recorded_time(selected) - total_time(selected, cuts)

  if selected.last() is some(last) {
    saves_alone(selected[..selected.size - 1], service, step)
    nothing_saves_nothing(last.trace)
  }
}

// The curve never falls, and stays between nothing and the straight line that's drawn beside it.
pub proof fn curve_is_under_its_line(
  selected: [Request],
  others: Cuts,
  service: Service,
  step: Int,
) {
  require 0 <= step < curve_size and others.to(service) == 0

  spec gain = selected.sum(request => saved_at(request.trace, others, service, step))
  spec waited = selected.sum(request => wait_left(request.trace, others, service))
  claim 0 <= gain * 100 <= waited * (step * cut_step)
  claim step == 0
    or gain >= selected.sum(request => saved_at(request.trace, others, service, step - 1))

  if selected.last() is some(last) {
    speedup = Speedup { service, cut: step * cut_step }
    curve_is_under_its_line(selected[..selected.size - 1], others, service, step)
    deeper_is_no_worse(last.trace, others, others.including(speedup))
    adds_at_most_its_share(last.trace, others, speedup)
    if step > 0 {
      lighter = Speedup { service, cut: (step - 1) * cut_step }
      deeper_is_no_worse(last.trace, others.including(lighter), others.including(speedup))
    }
  }
}
