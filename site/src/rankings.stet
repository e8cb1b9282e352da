// Ranks the services by how long some requests waited for them.
import fields
import ./histograms { average, is_average }
import ./profiles { Profile, waits_add_up }
import ./services { Service, Side }

// The times are averages for one request.
pub data Rank { service: Service, waited: Int, work: Int, gain: Int }

pub Rank is fields.Fields

pub fn rank(profile: Profile) -> List<Rank> {
  claim result.size == if profile.requests == 0 { 0 } else { Service.all.size }
  claim every i in 1..result.size { result[i - 1].waited >= result[i].waited }

  // Each service has just one row, with its own three figures.
  claim if profile.requests > 0 { is_permutation(result.map(row => row.service), Service.all) }
  claim every row in result {
    is_average(row.waited, profile.waited_on(row.service), profile.requests)
      and is_average(row.work, profile.work_of(row.service), profile.requests)
      and is_average(row.gain, profile.best_gain(row.service), profile.requests)
  }

  // Even once it's rounded, no row promises more than its wait, or has more wait than work.
  claim every row in result { 0 <= row.gain <= row.waited <= row.work }

  // The waits add up to the average request, but for half a tick of rounding in each row.
  claim if profile.requests > 0 {
    2 * (result.sum(row => row.waited) * profile.requests - profile.duration).abs()
      <= result.size * profile.requests
  }

  if profile.requests == 0 { return [] }
  rows = Service.all.map(service => Rank {
    service,
    waited: average(profile.waited_on(service), profile.requests),
    work: average(profile.work_of(service), profile.requests),
    gain: average(profile.best_gain(service), profile.requests),
  })

  proof waits_add_up(profile)
  proof rounding_adds_up(rows, profile)
  prove rows.sum(row => profile.waited_on(row.service)) == profile.duration
  rows.sorted_by(row => -row.waited)
}

// The same three averages, for all of one side's services together.
pub data Total { side: Side, waited: Int, work: Int, gain: Int }

pub Total is fields.Fields

pub fn totals(profile: Profile) -> List<Total> {
  claim result.map(total => total.side)
    == if profile.requests == 0 { [] } else { [:shop, :outside] }

  // Each figure is rounded once, from the exact total.
  claim every total in result {
    is_average(total.waited, profile.joint_wait(total.side), profile.requests)
      and is_average(total.work, profile.joint_work(total.side), profile.requests)
      and is_average(total.gain, profile.joint_gain(total.side), profile.requests)
  }

  claim every total in result { 0 <= total.gain <= total.waited <= total.work }

  if profile.requests == 0 { return [] }
  Side.all.map(side => Total {
    side,
    waited: average(profile.joint_wait(side), profile.requests),
    work: average(profile.joint_work(side), profile.requests),
    gain: average(profile.joint_gain(side), profile.requests),
  })
}

// The two findings are advice to the shop's developers, so they pass over outside services. A tie
// goes to the earlier row.
pub fn busiest(rows: [Rank]) -> Rank? {
  claim (result is none) == every row in rows { row.service.is_outside }
  claim if result is some(found) {
    rows.has(found)
      and not found.service.is_outside
      and every row in rows { row.service.is_outside or row.work <= found.work }
  }

  in_shop(rows).max_by(row => row.work)
}

pub fn best_to_speed_up(rows: [Rank]) -> Rank? {
  claim (result is none) == every row in rows { row.service.is_outside }
  claim if result is some(found) {
    rows.has(found)
      and not found.service.is_outside
      and every row in rows { row.service.is_outside or row.gain <= found.gain }
  }

  in_shop(rows).max_by(row => row.gain)
}

fn in_shop(rows: [Rank]) -> List<Rank> { rows.filter(row => not row.service.is_outside) }

proof fn rounding_adds_up(rows: [Rank], profile: Profile) {
  require every row in rows {
    is_average(row.waited, profile.waited_on(row.service), profile.requests)
  }

  spec exact = rows.sum(row => profile.waited_on(row.service))
  claim 2 * (rows.sum(row => row.waited) * profile.requests - exact).abs()
    <= rows.size * profile.requests

  if rows.size > 0 { rounding_adds_up(rows[..rows.size - 1], profile) }
}
