// Ranks the services by how long some requests waited for them.
import fields
import ./histograms { average }
import ./profiles { Profile }
import ./services { Service }

// The times are averages for one request.
pub data Rank { service: Service, waited: Int, work: Int, gain: Int }

pub Rank is fields.Fields

pub fn rank(profile: Profile) -> List<Rank> {
  claim result.size == if profile.requests == 0 { 0 } else { Service.all.size }
  claim every i in 1..result.size { result[i - 1].waited >= result[i].waited }

  if profile.requests == 0 { return [] }
  rows = Service.all.map(service => Rank {
    service,
    waited: average(profile.waited_on(service), profile.requests),
    work: average(profile.work_of(service), profile.requests),
    gain: average(profile.best_gain(service), profile.requests),
  })

  rows.sorted_by(row => -row.waited)
}
