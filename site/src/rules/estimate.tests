import big { Nat }
import ./pond { Pond, PondNumber, Site }

test "when everyone keeps coming back, the estimate is the fish that were seen" {
  expect estimate([[0, 1], [1, 2], [0, 2], [0, 1, 2]])
    == Estimate { seen: 3, best: 3, low: 3, high: 3 }
}

// Three are marked, and one of the next three has a mark. The textbook answer is 3 × 3 / 1 = 9,
// which ties with 8, and a tie goes to the smaller pond.
test "two feedings give the Lincoln-Petersen estimate" {
  expect estimate([[0, 1, 2], [2, 3, 4]]).best == 8
  expect estimate([[0, 1, 2], [1, 2, 3]]).best == 4
}

test "if nobody comes back, the estimate runs up to the ceiling" {
  found = estimate([[0, 1], [2, 3], [4, 5]])
  expect found.seen == 6 and found.best == 99 and found.high == 99
}

test "no visits suggest no fish" { expect estimate([]).best == 0 }

// A slow model: the chance of each feeding in turn, given who had been seen before it.
fn chance_of(feedings: Feedings, population: Int) -> F64 {
  var met = Set<Int>(), chance = 1.0
  for risers in feedings {
    for already_up, fish in risers {
      choices = if met.has(fish) { 1 } else { max(population - met.size, 0) }
      chance *= F64(choices) / F64(max(population - already_up, 1))
      met.add(fish)
    }
  }

  chance
}

test "the estimate agrees with a slow model" (site: Site, number: PondNumber) {
  feedings = Pond(site, number).feedings
  found = estimate(feedings)
  peak = chance_of(feedings, found.best)
  for population in 1..=99 {
    fraction = chance_of(feedings, population) / peak
    expect fraction <= 1.000001
    expect support(feedings, found.best, population).is_near(fraction, 0.000001)
    if not fraction.is_near(0.5, 0.000001) {
      expect (found.low <= population <= found.high) == (fraction > 0.5)
    }
  }
}

// The likelihood as an exact fraction, apart from a factor that's the same for every population.
data Likelihood { above: Nat, below: Nat }

fn exact_likelihood(feedings: Feedings, population: Int) -> Likelihood {
  var met = Set<Int>(), above = Nat.from_u64(1), below = Nat.from_u64(1)
  for risers in feedings {
    for already_up, fish in risers {
      if not met.has(fish) { above = above.mul(Nat.from_u64(u64(population - met.size))) }
      below = below.mul(Nat.from_u64(u64(population - already_up)))
      met.add(fish)
    }
  }

  Likelihood { above, below }
}

fn Likelihood.is_under(self, other: Likelihood) -> Bool {
  @above.mul(other.below).compare(other.above.mul(@below)) < 0
}

fn exact_estimate(feedings: Feedings, seen: Int) -> Estimate {
  var best = seen, peak = exact_likelihood(feedings, seen)
  for population in seen..=99 {
    likelihood = exact_likelihood(feedings, population)
    if peak.is_under(likelihood) { (best, peak) = (population, likelihood) }
  }

  half = Likelihood { ..peak, below: peak.below.shl(1) }
  var plausible = List<Int>()
  for population in seen..=99 {
    if not exact_likelihood(feedings, population).is_under(half) { plausible.push(population) }
  }

  Estimate { seen, best, low: plausible[0], high: plausible[plausible.size - 1] }
}

// The fish take turns, so all of them are seen.
fn feedings_with(pinches: Int, threes: Int, seen: Int) -> Feedings {
  List.filled_by(pinches, pinch => {
    start = 2 * pinch + min(pinch, threes)
    List.filled_by(if pinch < threes { 3 } else { 2 }, slot => (start + slot) % seen)
  })
}

// The slow model above has to allow for rounding, so it can't judge a tie.
test "every count that a pond or a notebook can reach gives the exact estimate, ties and all" {
  set_time_limit(3m)
  for site in Site.all {
    for threes in 0..=site.pinches {
      for seen in (if threes > 0 { 3 } else { 2 })..=2 * site.pinches + threes {
        feedings = feedings_with(site.pinches, threes, seen)
        expect estimate(feedings) == exact_estimate(feedings, seen)
      }
    }
  }
}

test "relabeling the fish doesn't change the estimate" (site: Site, number: PondNumber) {
  feedings = Pond(site, number).feedings
  expect estimate(feedings.map(risers => risers.map(fish => 500 - fish))) == estimate(feedings)
}

test "the plausible range holds the truth about three times in four" {
  for site in Site.all {
    var hits = 0
    for number in 1..=200 {
      pond = Pond(site, number)
      found = estimate(pond.feedings)
      if found.low <= pond.fish.size <= found.high { hits += 1 }
    }

    expect 135 <= hits <= 170
  }
}
