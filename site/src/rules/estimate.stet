// Estimates a population from sightings alone, by capture and recapture.
//
// If every fish is as likely to rise as any other, a small pond sends up the same fish again and
// again, and a large one keeps sending up strangers. So each population makes the sightings more
// or less likely, and the estimate is the one that makes them likeliest (Darroch, 1958).
//
// This module imports nothing, so it can't know what's really in a pond.

// If nobody ever comes back, a larger pond is always likelier, so the search has to stop somewhere.
pub const ceiling = 99

// A population is plausible if it makes the sightings at least this fraction as likely as the best
// one does.
pub const plausible_support = 0.5

// Each feeding lists who rose, by any labels that stay the same from one feeding to the next.
pub type Feedings = List<List<Int>>

// `seen` counts the different fish. The plausible populations run from `low` to `high`.
pub data Estimate { seen: Int, best: Int, low: Int, high: Int }

pub fn estimate(feedings: Feedings) -> Estimate {
  claim result.seen == Set.of(feedings.flat_map(risers => risers)).size
  claim result.seen <= result.low <= result.best <= result.high

  seen = count_distinct(feedings)
  var best = seen
  while best < ceiling and gain_from_one_more(feedings, seen, best) > 1.0 { best += 1 }

  var low = best, high = best
  while low > seen and support(feedings, best, low - 1) >= plausible_support { low -= 1 }
  while high < ceiling and support(feedings, best, high + 1) >= plausible_support { high += 1 }
  Estimate { seen, best, low, high }
}

fn count_distinct(feedings: Feedings) -> Int { Set.of(feedings.flat_map(risers => risers)).size }

// How likely the sightings are with this population, as a fraction of how likely they are with the
// best one. It's zero if there would be fewer fish than were seen.
pub fn support(feedings: Feedings, best: Int, population: Int) -> F64 {
  seen = count_distinct(feedings)
  if population < seen { return 0.0 }

  var fraction = 1.0
  for smaller in best..population { fraction *= gain_from_one_more(feedings, seen, smaller) }
  for smaller in population..best { fraction /= gain_from_one_more(feedings, seen, smaller) }
  fraction
}

// How many times likelier the sightings become when the population grows by one. With n fish, their
// likelihood is n! / (n - seen)!, divided by the number of ways to choose each feeding's risers.
// Dividing just once, at the end, keeps a tie in a small pond exact.
fn gain_from_one_more(feedings: Feedings, seen: Int, population: Int) -> F64 {
  larger = population + 1
  var numerator = F64(larger), denominator = F64(larger - seen)
  for risers in feedings {
    numerator *= F64(larger - risers.size)
    denominator *= F64(larger)
  }

  numerator / denominator
}
