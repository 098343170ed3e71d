import ./pond { Pond, PondNumber, Site }

test "when everyone keeps coming back, the estimate is the fish that were seen" {
  expect estimate([[0, 1], [1, 2], [0, 2], [0, 1, 2]])
    == Estimate { seen: 3, best: 3, low: 3, high: 3 }
}

// Three are marked, and one of the next three has a mark. The textbook answer is 3 × 3 / 1 = 9,
// which ties with 8, and a tie goes to the smaller pond.
test "two feedings give the Lincoln-Petersen estimate" {
  expect estimate([[0, 1, 2], [2, 3, 4]]).best == 8
  expect estimate([[0, 1, 2], [1, 2, 3]]).best == 4
}

test "if nobody comes back, the estimate runs up to the ceiling" {
  found = estimate([[0, 1], [2, 3], [4, 5]])
  expect found.seen == 6 and found.best == 99 and found.high == 99
}

test "no sightings suggest no fish" { expect estimate([]).best == 0 }

// A slow model: the chance of each feeding in turn, given who had been seen before it.
fn chance_of(feedings: Feedings, population: Int) -> F64 {
  var met = Set<Int>(), chance = 1.0
  for risers in feedings {
    for already_up, fish in risers {
      choices = if met.has(fish) { 1 } else { max(population - met.size, 0) }
      chance *= F64(choices) / F64(max(population - already_up, 1))
      met.add(fish)
    }
  }

  chance
}

test "the estimate agrees with a slow model" (site: Site, number: PondNumber) {
  feedings = Pond(site, number).feedings
  found = estimate(feedings)
  peak = chance_of(feedings, found.best)
  for population in 1..=99 {
    fraction = chance_of(feedings, population) / peak
    expect fraction <= 1.000001
    expect support(feedings, found.best, population).is_near(fraction, 0.000001)
    if not fraction.is_near(0.5, 0.000001) {
      expect (found.low <= population <= found.high) == (fraction > 0.5)
    }
  }
}

test "relabeling the fish doesn't change the estimate" (site: Site, number: PondNumber) {
  feedings = Pond(site, number).feedings
  expect estimate(feedings.map(risers => risers.map(fish => 500 - fish))) == estimate(feedings)
}

test "the plausible range holds the truth about three times in four" {
  for site in Site.all {
    var hits = 0
    for number in 1..=200 {
      pond = Pond(site, number)
      found = estimate(pond.feedings)
      if found.low <= pond.fish.size <= found.high { hits += 1 }
    }

    expect 135 <= hits <= 170
  }
}
