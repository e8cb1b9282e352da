// Ranks the services by how long some requests waited for them.
import fields
import ./histograms { average, is_average }
import ./profiles { Profile, Times, waits_add_up }
import ./services { Service, Side }

// The times of a Rank and of a Total are averages for one request. Each is rounded once, from the
// exact total.
fn per_request(exact: Times, requests: Int) -> Times {
  claim if requests > 0 { are_averages(result, exact, requests) }

  Times {
    waited: average(exact.waited, requests),
    work: average(exact.work, requests),
    can_save: average(exact.can_save, requests),
  }
}

spec fn are_averages(rounded: Times, exact: Times, requests: Int) -> Bool {
  is_average(rounded.waited, exact.waited, requests)
    and is_average(rounded.work, exact.work, requests)
    and is_average(rounded.can_save, exact.can_save, requests)
}

pub data Rank { service: Service, times: Times }

pub Rank is fields.Fields

pub fn rank(profile: Profile) -> List<Rank> {
  claim result.size == if profile.requests == 0 { 0 } else { Service.all.size }
  claim every i in 1..result.size { result[i - 1].times.waited >= result[i].times.waited }

  // Each service has just one row, with its own three figures.
  claim if profile.requests > 0 { is_permutation(result.map(row => row.service), Service.all) }
  claim every row in result {
    are_averages(row.times, profile.of(row.service), profile.requests)
  }

  // Even once it's rounded, no row promises more than its wait, or has more wait than work.
  claim every row in result {
    0 <= row.times.can_save <= row.times.waited <= row.times.work
  }

  // The waits add up to the average request, but for half a tick of rounding in each row.
  claim if profile.requests > 0 {
    2 * (result.sum(row => row.times.waited) * profile.requests - profile.duration).abs()
      <= result.size * profile.requests
  }

  if profile.requests == 0 { return [] }
  rows = Service.all.map(service => Rank {
    service,
    times: per_request(profile.of(service), profile.requests),
  })

  proof waits_add_up(profile)
  proof rounding_adds_up(rows, profile)
  prove rows.sum(row => profile.of(row.service).waited) == profile.duration
  rows.sorted_by(row => -row.times.waited)
}

// The same three averages, for all of one side's services together.
pub data Total { side: Side, times: Times }

pub Total is fields.Fields

pub fn totals(profile: Profile) -> List<Total> {
  claim result.map(total => total.side)
    == if profile.requests == 0 { [] } else { [:shop, :outside] }

  claim every total in result {
    are_averages(total.times, profile.of_side(total.side), profile.requests)
  }

  claim every total in result {
    0 <= total.times.can_save <= total.times.waited <= total.times.work
  }

  if profile.requests == 0 { return [] }
  Side.all.map(side => Total { side, times: per_request(profile.of_side(side), profile.requests) })
}

// The two findings are advice to the shop's developers, so they pass over outside services. A tie
// goes to the earlier row.
pub fn busiest(rows: [Rank]) -> Rank? {
  claim (result is none) == every row in rows { row.service.is_outside }
  claim if result is some(found) {
    rows.has(found)
      and not found.service.is_outside
      and every row in rows { row.service.is_outside or row.times.work <= found.times.work }
  }

  in_shop(rows).max_by(row => row.times.work)
}

pub fn best_to_speed_up(rows: [Rank]) -> Rank? {
  claim (result is none) == every row in rows { row.service.is_outside }
  claim if result is some(found) {
    rows.has(found) and not found.service.is_outside and every row in rows {
      row.service.is_outside or row.times.can_save <= found.times.can_save
    }
  }

  in_shop(rows).max_by(row => row.times.can_save)
}

fn in_shop(rows: [Rank]) -> List<Rank> { rows.filter(row => not row.service.is_outside) }

proof fn rounding_adds_up(rows: [Rank], profile: Profile) {
  require every row in rows {
    is_average(row.times.waited, profile.of(row.service).waited, profile.requests)
  }

  spec exact = rows.sum(row => profile.of(row.service).waited)
  claim 2 * (rows.sum(row => row.times.waited) * profile.requests - exact).abs()
    <= rows.size * profile.requests

  if rows.size > 0 { rounding_adds_up(rows[..rows.size - 1], profile) }
}
