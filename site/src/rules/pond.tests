fn closest_pair(pond: Pond) -> Int {
  var closest = Feature.all.size
  for later, fish in pond.fish {
    for other in pond.fish[..later] { closest = min(closest, differences(other, fish).size) }
  }

  closest
}

test "a pond's number decides all of it" (site: Site, number: PondNumber) {
  expect Pond(site, number) == Pond(site, number)
  expect Pond(site, number).fish != Pond(site, number % ponds_at_a_site + 1).fish
}

test "the harder sites have closer lookalikes" {
  expect closest_pair(Pond(:courtyard, 1)) >= 4
  expect closest_pair(Pond(:garden, 1)) == 2
  expect closest_pair(Pond(:mill, 1)) == 1
}

// With more sightings than fish, somebody has to come back, so there's always something to go on.
test "there are always more sightings than fish" (site: Site) {
  expect 2 * site.pinches > site.most
}

test "every fish rises about as often as any other, in twos and threes alike" {
  var rng = random.new(7), rises = List.filled(10, 0)
  for _ in 0..4000 {
    for fish in choose_risers(10, edit rng) { rises[fish] += 1 }
  }

  expect rises.all(count => 900 < count < 1100)
}

test "most ponds hide a fish that never rises" {
  for site in Site.all {
    var hiding = 0
    for number in 1..=100 {
      pond = Pond(site, number)
      if Set.of(pond.feedings.flat_map(risers => risers)).size < pond.fish.size { hiding += 1 }
    }

    expect hiding > 50
  }
}
