// What a correction does to the notebook. It goes by pinches and names, and never by who a fish is.
import json { Json }
import ./survey { Name, Sighting, first_visit, has_no_clash }

// A visit is known by its place among the sightings.
pub type Correction = join(Name, Name) | move(visit: Int, to: Name) | move_to_new(visit: Int)
pub Correction is Json

// The notebook never offers a correction that's `meaningless`, but a damaged save may hold one.
pub type Refusal = rose_together(pinch: Int) | meaningless

// The sightings as they are after this correction.
pub fn corrected(sightings: [Sighting], correction: Correction) -> List<Sighting> {
  proved require has_no_clash(sightings)
  claim succeeds == is_acceptable(sightings, correction)
  claim if succeeds { has_no_clash(result) }

  // Only names change, and only those that it's about.
  claim if succeeds {
    result.size == sightings.size
      and (every visit, seen in sightings {
        result[visit].pinch == seen.pinch and result[visit].fish == seen.fish
      })
  }

  claim if succeeds {
    every visit, seen in sightings {
      if is_gathered(correction, visit, seen.name) {
        destination(sightings, correction) == result[visit].name
      } else {
        result[visit].name == seen.name
      }
    }
  }

  name = destination(sightings, correction) else fail Refusal.meaningless
  after = List.filled_by(sightings.size, visit => {
    seen = sightings[visit]
    if correction.takes(visit, seen.name) { Sighting { ..seen, name } } else { seen }
  })

  if earliest_clash(after) is some(pinch) {
    prove gathers_two(sightings, correction, pinch)
    fail Refusal.rose_together(pinch)
  }

  after
}

// Every correction is accepted, right or wrong, unless two fish from one pinch would share a page.
pub spec fn is_acceptable(sightings: [Sighting], correction: Correction) -> Bool {
  is_offered(sightings, correction)
    and (every pinch: Int { not gathers_two(sightings, correction, pinch) })
}

// Two notebooks with the same pinches and names take a correction alike, whoever the fish are.
pub proof fn fish_have_no_bearing(mine: [Sighting], yours: [Sighting], correction: Correction) {
  require mine.size == yours.size
  require every visit, seen in mine {
    seen.pinch == yours[visit].pinch and seen.name == yours[visit].name
  }

  claim is_acceptable(mine, correction) == is_acceptable(yours, correction)
  claim destination(mine, correction) == destination(yours, correction)
}

spec fn has_page(sightings: [Sighting], name: Name) -> Bool {
  any seen in sightings { seen.name == name }
}

spec fn is_offered(sightings: [Sighting], correction: Correction) -> Bool {
  match correction {
    :join(one, other) => one != other and has_page(sightings, one) and has_page(sightings, other)
    :move(visit, to) =>
      0 <= visit < sightings.size and sightings[visit].name != to and has_page(sightings, to)
    :move_to_new(visit) => 0 <= visit < sightings.size
      and sightings.count(seen => seen.name == sightings[visit].name) > 1
  }
}

// Whether a visit is among those that the player is asking to have on one page.
spec fn is_gathered(correction: Correction, visit: Int, page: Name) -> Bool {
  match correction {
    :join(one, other) => page == one or page == other
    :move(moved, to) => visit == moved or page == to
    :move_to_new(moved) => visit == moved
  }
}

spec fn gathers_two(sightings: [Sighting], correction: Correction, pinch: Int) -> Bool {
  any later, b in sightings {
    any earlier, a in sightings[..later] {
      a.pinch == pinch
        and b.pinch == pinch
        and is_gathered(correction, earlier, a.name)
        and is_gathered(correction, later, b.name)
    }
  }
}

// The page that a correction puts its visits on, or none if it's meaningless.
pub fn destination(sightings: [Sighting], correction: Correction) -> Name? {
  claim (result is not none) == is_offered(sightings, correction)
  claim if result is some(name) {
    match correction {
      :join(one, other) => name
        == (if first_visit(sightings, one) < first_visit(sightings, other) { one } else { other })
      :move(_, to) => name == to
      :move_to_new(_) => 0 <= name < sightings.size and not has_page(sightings, name)
    }
  }

  names = sightings.map(seen => seen.name)
  match correction {
    :join(one, other) => {
      if one == other { return none }
      names[min(try names.find(one), try names.find(other))]
    }
    :move(visit, to) => {
      if (try names.get(visit)) == to or not names.has(to) { return none }
      to
    }
    :move_to_new(visit) => {
      from = try names.get(visit)
      if names.count(name => name == from) == 1 { return none }
      spare_name(names, visit)
    }
  }
}

// The name that calling this visit new would have given it, or else the first that's free. Names
// are used again, so however many corrections are made, the pet names never run out.
fn spare_name(names: [Name], visit: Int) -> Name {
  if not names.has(visit) { return visit }
  for name in 0..names.size {
    if not names.has(name) { return name }
  }

  panic("two visits share a page, so there are fewer pages than visits")
}

fn Correction.takes(self, visit: Int, page: Name) -> Bool {
  match self {
    :join(one, other) => page == one or page == other
    :move(moved, _) | :move_to_new(moved) => visit == moved
  }
}

// The first pinch that has two visits on one page.
fn earliest_clash(sightings: [Sighting]) -> Int? {
  claim (result is none) == has_no_clash(sightings)
  claim if result is some(pinch) {
    any later, b in sightings {
      any a in sightings[..later] { a.pinch == pinch and b.pinch == pinch and a.name == b.name }
    }
  }

  for later, seen in sightings {
    if sightings[..later].any(other => other.pinch == seen.pinch and other.name == seen.name) {
      return seen.pinch
    }
  }

  none
}
