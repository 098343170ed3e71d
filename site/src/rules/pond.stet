// A pond is the hidden truth of one game: who lives there, and who will rise to each pinch.
import random { Rng }
import ./markings { Feature, Markings, differences, random_markings }

// Any two fish differ in at least `least_difference` features. `lookalikes` is the chance that a
// fish is bred to resemble another as closely as that allows.
pub table Site | title: Str | fewest: Int | most: Int | pinches: Int | least_difference: Int
    | lookalikes: F64 {
  courtyard | "Courtyard pool" | 5  | 9  | 5  | 4 | 0.0
  garden    | "Garden pond"    | 8  | 15 | 8  | 2 | 0.6
  mill      | "Old millpond"   | 13 | 23 | 12 | 1 | 0.7
}

// At the hardest site, the notebook doesn't show the color of a fish's coat.
pub fn Site.is_in_pencil(self) -> Bool { self == :mill }

// Each site has this many ponds, and a pond's number decides everything about it.
pub const ponds_at_a_site = 9999
pub type PondNumber = Int where 1 <= it <= ponds_at_a_site

// A fish is known by its place in `fish`, and each feeding lists those that rise to one pinch.
pub type Pond {
  pub readonly site: Site,
  pub readonly number: PondNumber,
  pub readonly fish: List<Markings>,
  pub readonly feedings: List<List<Int>>,
}
  claim @site.fewest <= @fish.size <= @site.most and @feedings.size == @site.pinches
  claim are_unlike(@fish, @site.least_difference)
  claim every feeding in @feedings { is_feeding(feeding, @fish.size) }

spec fn are_unlike(fish: [Markings], least_difference: Int) -> Bool {
  every later in 0..fish.size {
    every earlier in 0..later {
      differences(fish[earlier], fish[later]).size >= least_difference
    }
  }
}

// Two or three of the pond's fish rise, and none of them rises twice.
spec fn is_feeding(risers: [Int], population: Int) -> Bool {
  2 <= risers.size <= 3
    and (every fish in risers { 0 <= fish < population })
    and (every later in 0..risers.size {
      every earlier in 0..later { risers[earlier] != risers[later] }
    })
}

pub fn Pond.new(site: Site, number: PondNumber) -> Pond {
  claim result.site == site and result.number == number

  // Links and saves name a pond by its number. Stet promises that `stream`, `below` and `float`
  // give the same numbers in every release, and doesn't promise it of these.
  claim Rng.between never called and Rng.chance never called and Rng.choice never called

  var rng = random.stream(number, Int(site))
  fish = stock(site, site.fewest + rng.below(site.most - site.fewest + 1), edit rng)
  var feedings = List<List<Int>>()
  while feedings.size < site.pinches { feedings.push(choose_risers(fish.size, edit rng)) }
  Pond { site, number, fish, feedings }
}

// Nobody is ever asked to tell identical twins apart.
pub proof fn any_two_fish_differ(pond: Pond, earlier: Int, later: Int) {
  require 0 <= earlier < later < pond.fish.size
  claim any feature: Feature {
    pond.fish[earlier].look(feature) != pond.fish[later].look(feature)
  }
}

fn stock(site: Site, population: Size, edit rng: Rng) -> List<Markings> {
  claim result.size == population and are_unlike(result, site.least_difference)

  var fish = List<Markings>()
  while fish.size < population {
    newcomer = breed(site, fish, edit rng)
    if fish.all(other => differences(other, newcomer).size >= site.least_difference) {
      fish.push(newcomer)
    }
  }

  fish
}

// The first few fish are unrelated, or one family would take over the pond.
const founders = 4

fn breed(site: Site, stocked: [Markings], edit rng: Rng) -> Markings {
  if stocked.size < founders or rng.float() >= site.lookalikes { return random_markings(edit rng) }
  parent = stocked[rng.below(stocked.size)]
  var child = copy parent
  while differences(parent, child).size < site.least_difference {
    child.reroll(Feature.all[rng.below(Feature.all.size)], edit rng)
  }

  child
}

// Every fish is as likely to rise as any other, which the estimate relies on.
fn choose_risers(population: Int, edit rng: Rng) -> List<Int> {
  require population >= 3
  claim is_feeding(result, population)

  count = 2 + rng.below(2)
  var risers = List<Int>()
  while risers.size < count {
    fish = rng.below(population)
    if not risers.has(fish) { risers.push(fish) }
  }

  risers
}
