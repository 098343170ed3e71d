import codec
import sha256 { Sha256 }

fn closest_pair(pond: Pond) -> Int {
  var closest = Feature.all.size
  for later, fish in pond.fish {
    for other in pond.fish[..later] { closest = min(closest, differences(other, fish).size) }
  }

  closest
}

test "a pond's number decides all of it" (site: Site, number: PondNumber) {
  expect Pond(site, number) == Pond(site, number)
  expect Pond(site, number).fish != Pond(site, number % ponds_at_a_site + 1).fish
}

test "the harder sites have closer lookalikes" {
  expect closest_pair(Pond(:courtyard, 1)) >= 4
  expect closest_pair(Pond(:garden, 1)) == 2
  expect closest_pair(Pond(:mill, 1)) == 1
}

// With more visits than fish, somebody has to come back, so there's always something to go on.
test "there are always more visits than fish" (site: Site) { expect 2 * site.pinches > site.most }

test "every fish rises about as often as any other, in twos and threes alike" {
  var rng = random.new(7), rises = List.filled(10, 0)
  for _ in 0..4000 {
    for fish in choose_risers(10, edit rng) { rises[fish] += 1 }
  }

  expect rises.all(count => 900 < count < 1100)
}

test "most ponds hide a fish that never rises" {
  for site in Site.all {
    var hiding = 0
    for number in 1..=100 {
      pond = Pond(site, number)
      if Set.of(pond.feedings.flat_map(risers => risers)).size < pond.fish.size { hiding += 1 }
    }

    expect hiding > 50
  }
}

fn fingerprint_of_every_pond(site: Site) -> Text {
  var hash = Sha256()
  for number in 1..=9999 {
    pond = Pond(site, number)
    for fish in pond.fish {
      hash.add("{fish.coat.name} {fish.head.name} {fish.left.name} {fish.right.name} ")
      hash.add("{fish.rump.name} {fish.tips.name} {fish.tail.name} {fish.fins.name} ")
      hash.add("{fish.build.name} {fish.eyes.name};")
    }

    for risers in pond.feedings { hash.add("{risers.map(fish => "{fish}").join(" ")};") }
  }

  codec.hex(hash.digest()[..8])
}

// Links and saved games hold only a site and a number, so don't update these to get past a failure.
// Restore the old ponds, and give any new ones a site of their own. Stocking every pond also shows
// that stocking always ends.
test "every pond has the fish and the visits that it had when its links were first shared" {
  set_time_limit(3m)
  expect fingerprint_of_every_pond(:courtyard) == "8f226753f53abd47"
  expect fingerprint_of_every_pond(:garden) == "c445e5f96b20bed2"
  expect fingerprint_of_every_pond(:mill) == "6c56e1cb9db3e0f9"
  expect Site.all.size == 3 and ponds_at_a_site == 9999
}
