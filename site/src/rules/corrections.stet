// What a correction does to the notebook. It goes by pinches and names, and never by who a fish is.
import json { Json }
import ./survey { Name, Sighting }

// A visit is known by its place among the sightings.
pub type Correction = join(Name, Name) | move(visit: Int, to: Name) | move_to_new(visit: Int)
pub Correction is Json

// The notebook never offers a correction that's `meaningless`, but a damaged save may hold one.
pub type Refusal = rose_together(pinch: Int) | meaningless

// The sightings as they are after this correction.
pub fn corrected(sightings: [Sighting], correction: Correction) -> List<Sighting> {
  name = destination(sightings, correction) else fail Refusal.meaningless
  after = List.filled_by(sightings.size, visit => {
    seen = sightings[visit]
    if correction.takes(visit, seen.name) { Sighting { ..seen, name } } else { seen }
  })

  if earliest_clash(after) is some(pinch) { fail Refusal.rose_together(pinch) }
  after
}

// The page that a correction puts its visits on, or none if it's meaningless.
pub fn destination(sightings: [Sighting], correction: Correction) -> Name? {
  names = sightings.map(seen => seen.name)
  match correction {
    :join(one, other) => {
      if one == other { return none }
      names[min(try names.find(one), try names.find(other))]
    }
    :move(visit, to) => {
      if (try names.get(visit)) == to or not names.has(to) { return none }
      to
    }
    :move_to_new(visit) => {
      from = try names.get(visit)
      if names.count(name => name == from) == 1 { return none }
      spare_name(names, visit)
    }
  }
}

// The name that calling this visit new would have given it, or else the first that's free. Names
// are used again, so however many corrections are made, the pet names never run out.
fn spare_name(names: [Name], visit: Int) -> Name {
  if not names.has(visit) { return visit }
  for name in 0..names.size {
    if not names.has(name) { return name }
  }

  panic("two visits share a page, so there are fewer pages than visits")
}

fn Correction.takes(self, visit: Int, page: Name) -> Bool {
  match self {
    :join(one, other) => page == one or page == other
    :move(moved, _) | :move_to_new(moved) => visit == moved
  }
}

// The first pinch that has two visits on one page.
fn earliest_clash(sightings: [Sighting]) -> Int? {
  for later, seen in sightings {
    if sightings[..later].any(other => other.pinch == seen.pinch and other.name == seen.name) {
      return seen.pinch
    }
  }

  none
}
