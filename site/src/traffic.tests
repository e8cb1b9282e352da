import ./profiles { Profile }
import ./replays { instant, replay }
import ./requests { profile_of }
import ./selections { in_release }
import ./services { Service }

fn profile_in(requests: [Request], release: Release) -> Profile {
  profile_of(in_release(requests, release))
}

fn mean_ms(requests: [Request], release: Release) -> Int {
  own = requests.filter(request => request.release == release)
  own.sum(request => request.trace.duration) / own.size / ticks_per_ms
}

test "a seed always invents the same requests, and another seed doesn't" {
  expect invent(1, per_release: 3) == invent(1, per_release: 3)
  expect invent(1, per_release: 3) != invent(2, per_release: 3)
}

test "each release has its share of the requests, numbered from 1" (seed: Int) {
  requests = invent(seed, per_release: 2)
  expect requests.map(request => request.number) == [1, 2, 3, 4, 5, 6, 7, 8, 9, 10]
  expect requests.map(request => Int(request.release)) == [0, 0, 1, 1, 2, 2, 3, 3, 4, 4]
}

test "the faster recommender changes little, two releases are slower and the last is faster" {
  requests = invent(each(1, 2, 3))
  expect (mean_ms(requests, :quick_recommender) - mean_ms(requests, :baseline)).abs() < 15
  expect mean_ms(requests, :serial_locks) > mean_ms(requests, :quick_recommender) + 15
  expect mean_ms(requests, :big_fraud_model) > mean_ms(requests, :serial_locks) + 15
  expect mean_ms(requests, :cached_rates) < mean_ms(requests, :big_fraud_model)
}

test "the faster Recommender slows nothing, and gains no more than an instant one could" {
  requests = invent(each(1, 3, 8))
  (before, after) = (profile_in(requests, :baseline), profile_in(requests, :quick_recommender))
  expect 0 <= before.duration - after.duration <= before.of(:recommender).can_save
}

fn saved_by_instant_rates(trace: Call) -> Int {
  no_carrier = replay(trace, instant(:carrier))
  trace.duration - replay(no_carrier, instant(:shipping)).duration
}

test "a release changes only the work that its card names, and moves checkout that way" (
  seed: Int,
) {
  requests = invent(seed, per_release: 4)
  for at in 1..Release.all.size {
    release = Release.all[at]
    (before, after) = (profile_in(requests, Release.all[at - 1]), profile_in(requests, release))
    changed = Service.all.filter(service => after.of(service).work != before.of(service).work)
    gain = before.duration - after.duration
    match release {
      :baseline => panic("the baseline is the first release")
      :quick_recommender =>
        expect changed == [:recommender] and 0 <= gain <= before.of(:recommender).can_save
      :serial_locks => expect changed.is_empty() and gain <= 0
      :big_fraud_model => expect changed == [:fraud] and gain <= 0

      // A few customers can all miss the cache.
      :cached_rates => {
        most = in_release(requests, Release.all[at - 1])
          .sum(request => saved_by_instant_rates(request.trace))

        // Shipping's own work is drawn afresh for a hit, and can come to the same total by chance.
        expect changed is [] | [:shipping, :carrier] | [:carrier] and 0 <= gain <= most
      }
    }
  }
}

// Each duration is weighted by its request's number, so that time can't move between them unseen.
test "the first three traffics' requests take just as long as they always have" {
  totals =
    [1, 2, 3].map(seed => invent(seed).sum(request => request.number * request.trace.duration))
  expect totals == [9_303_465_870, 9_134_219_009, 9_253_759_423]
}
