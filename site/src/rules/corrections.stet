// What a correction does to the notebook. It goes by pinches and names, and never by who a fish is.
import json { Json }
import ./survey { Name, Visit, first_visit, has_no_clash }

// A visit is known by its place in the notebook's list of them.
pub type Correction = join(Name, Name) | move(place: Int, to: Name) | move_to_new(place: Int)
pub Correction is Json

// The notebook never offers a correction that's `meaningless`, but a damaged save may hold one.
pub type Refusal = rose_together(pinch: Int) | meaningless

// The visits as they are after this correction.
pub fn corrected(visits: [Visit], correction: Correction) -> List<Visit> {
  proved require has_no_clash(visits)
  claim succeeds == is_acceptable(visits, correction)
  claim if succeeds { has_no_clash(result) }

  // Only names change, and only those that it's about.
  claim if succeeds {
    result.size == visits.size
      and (every place, visit in visits {
        result[place].pinch == visit.pinch and result[place].fish == visit.fish
      })
  }

  claim if succeeds {
    every place, visit in visits {
      if is_gathered(correction, place, visit.name) {
        destination(visits, correction) == result[place].name
      } else {
        result[place].name == visit.name
      }
    }
  }

  name = destination(visits, correction) else fail Refusal.meaningless
  after = List.filled_by(visits.size, place => {
    visit = visits[place]
    if correction.takes(place, visit.name) { Visit { ..visit, name } } else { visit }
  })

  if earliest_clash(after) is some(pinch) {
    prove gathers_two(visits, correction, pinch)
    fail Refusal.rose_together(pinch)
  }

  after
}

// Every correction is accepted, right or wrong, unless two fish from one pinch would share a page.
pub spec fn is_acceptable(visits: [Visit], correction: Correction) -> Bool {
  is_offered(visits, correction)
    and (every pinch: Int { not gathers_two(visits, correction, pinch) })
}

// Two notebooks with the same pinches and names take a correction alike, whoever the fish are.
pub proof fn fish_have_no_bearing(mine: [Visit], yours: [Visit], correction: Correction) {
  require mine.size == yours.size
  require every place, visit in mine {
    visit.pinch == yours[place].pinch and visit.name == yours[place].name
  }

  claim is_acceptable(mine, correction) == is_acceptable(yours, correction)
  claim destination(mine, correction) == destination(yours, correction)
}

spec fn has_page(visits: [Visit], name: Name) -> Bool {
  any visit in visits { visit.name == name }
}

spec fn is_offered(visits: [Visit], correction: Correction) -> Bool {
  match correction {
    :join(one, other) => one != other and has_page(visits, one) and has_page(visits, other)
    :move(place, to) =>
      0 <= place < visits.size and visits[place].name != to and has_page(visits, to)
    :move_to_new(place) =>
      0 <= place < visits.size and visits.count(visit => visit.name == visits[place].name) > 1
  }
}

// Whether a visit is among those that the player is asking to have on one page.
spec fn is_gathered(correction: Correction, place: Int, page: Name) -> Bool {
  match correction {
    :join(one, other) => page == one or page == other
    :move(moved, to) => place == moved or page == to
    :move_to_new(moved) => place == moved
  }
}

spec fn gathers_two(visits: [Visit], correction: Correction, pinch: Int) -> Bool {
  any later, b in visits {
    any earlier, a in visits[..later] {
      a.pinch == pinch
        and b.pinch == pinch
        and is_gathered(correction, earlier, a.name)
        and is_gathered(correction, later, b.name)
    }
  }
}

// The page that a correction puts its visits on, or none if it's meaningless.
pub fn destination(visits: [Visit], correction: Correction) -> Name? {
  claim (result is not none) == is_offered(visits, correction)
  claim if result is some(name) {
    match correction {
      :join(one, other) =>
        name == (if first_visit(visits, one) < first_visit(visits, other) { one } else { other })
      :move(_, to) => name == to
      :move_to_new(_) => 0 <= name < visits.size and not has_page(visits, name)
    }
  }

  names = visits.map(visit => visit.name)
  match correction {
    :join(one, other) => {
      if one == other { return none }
      names[min(try names.find(one), try names.find(other))]
    }
    :move(place, to) => {
      if (try names.get(place)) == to or not names.has(to) { return none }
      to
    }
    :move_to_new(place) => {
      from = try names.get(place)
      if names.count(name => name == from) == 1 { return none }
      spare_name(names, place)
    }
  }
}

// The name that calling this visit new would have given it, or else the first that's free. Names
// are used again, so however many corrections are made, the pet names never run out.
fn spare_name(names: [Name], place: Int) -> Name {
  if not names.has(place) { return place }
  for name in 0..names.size {
    if not names.has(name) { return name }
  }

  panic("two visits share a page, so there are fewer pages than visits")
}

fn Correction.takes(self, place: Int, page: Name) -> Bool {
  match self {
    :join(one, other) => page == one or page == other
    :move(moved, _) | :move_to_new(moved) => place == moved
  }
}

// The first pinch that has two visits on one page.
fn earliest_clash(visits: [Visit]) -> Int? {
  claim (result is none) == has_no_clash(visits)
  claim if result is some(pinch) {
    any later, b in visits {
      any a in visits[..later] { a.pinch == pinch and b.pinch == pinch and a.name == b.name }
    }
  }

  for later, visit in visits {
    if visits[..later].any(other => other.pinch == visit.pinch and other.name == visit.name) {
      return visit.pinch
    }
  }

  none
}
