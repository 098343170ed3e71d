// Estimates a population from visits alone, by capture and recapture.
//
// If every fish is as likely to rise as any other, a small pond sends up the same fish again and
// again, and a large one keeps sending up strangers. So each population makes the visits more
// or less likely, and the estimate is the one that makes them likeliest (Darroch, 1958).
//
// This module imports nothing, so it can't know what's really in a pond.

// If nobody ever comes back, a larger pond is always likelier, so the search has to stop somewhere.
pub const ceiling = 99

// A population is plausible if it makes the visits at least this fraction as likely as the best
// one does.
pub const plausible_support = 0.5

// Each feeding lists who rose, by any labels that stay the same from one feeding to the next.
pub type Feedings = List<List<Int>>

// `seen` counts the different fish. The plausible populations run from `low` to `high`.
pub data Estimate { seen: Int, best: Int, low: Int, high: Int }

// All that the method needs: how many different fish rose, and how many came to each feeding.
data Tally { seen: Int, sizes: List<Int> }

pub fn estimate(feedings: Feedings) -> Estimate {
  claim result.seen == Set.of(feedings.flat_map(risers => risers)).size
  claim result.seen <= result.low <= result.best <= result.high
  claim result.high <= max(result.seen, 99)

  tally(feedings).estimate()
}

// A fish's label is its place in the pond, so a large one would hint at the population.
pub proof fn labels_have_no_bearing(a: Feedings, b: Feedings) {
  require a.map(risers => risers.size) == b.map(risers => risers.size)
  require Set.of(a.flat_map(risers => risers)).size == Set.of(b.flat_map(risers => risers)).size
  claim estimate(a) == estimate(b)
}

// How likely the visits are with this population, as a fraction of how likely they are with the
// best one. It's zero if there would be fewer fish than were seen.
pub fn support(feedings: Feedings, best: Int, population: Int) -> F64 {
  tally(feedings).support(best, population)
}

fn tally(feedings: Feedings) -> Tally {
  claim result.seen == Set.of(feedings.flat_map(risers => risers)).size
  claim result.sizes == feedings.map(risers => risers.size)

  Tally {
    seen: Set.of(feedings.flat_map(risers => risers)).size,
    sizes: feedings.map(risers => risers.size),
  }
}

fn Tally.estimate(self) -> Estimate {
  claim terminates

  var best = @seen
  while best < ceiling and @gain_from_one_more(best) > 1.0 { best += 1 }

  var low = best, high = best
  while low > @seen and @support(best, low - 1) >= plausible_support { low -= 1 }
  while high < ceiling and @support(best, high + 1) >= plausible_support { high += 1 }
  Estimate { seen: @seen, best, low, high }
}

fn Tally.support(self, best: Int, population: Int) -> F64 {
  if population < @seen { return 0.0 }

  var fraction = 1.0
  for smaller in best..population { fraction *= @gain_from_one_more(smaller) }
  for smaller in population..best { fraction /= @gain_from_one_more(smaller) }
  fraction
}

// How many times likelier the visits become when the population grows by one. With n fish, their
// likelihood is n! / (n - seen)!, divided by the number of ways to choose each feeding's risers.
// Dividing just once, at the end, keeps a tie in a small pond exact.
fn Tally.gain_from_one_more(self, population: Int) -> F64 {
  larger = population + 1
  var numerator = F64(larger), denominator = F64(larger - @seen)
  for size in @sizes {
    numerator *= F64(larger - size)
    denominator *= F64(larger)
  }

  numerator / denominator
}
