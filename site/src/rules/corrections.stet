// What a correction does to the notebook. It goes by pinches and pages, and never by who a fish is.
import json { Json }
import ./notebook {
  Notebook, PageNumber, Visit, are_same_visits, first_visit, has_no_clash, keeps_names,
}
import ./pet_names { give_pet_name }
import ./pond { Pond }

// A visit is known by its place in the notebook's list of them.
pub type Correction =
  | join(PageNumber, PageNumber)
  | move(place: Int, to: PageNumber)
  | move_to_new(place: Int)

pub Correction is Json

// The notebook never offers a correction that's `meaningless`, but a damaged save may hold one.
pub type Refusal = rose_together(pinch: Int) | meaningless

// Makes a correction, or fails with the reason that it's refused. A page that's left empty loses
// its name, and a new one gets a pet name.
pub fn after_correction(notebook: Notebook, pond: Pond, correction: Correction) -> Notebook {
  proved require notebook.risers.is_empty()
  claim succeeds == is_acceptable(notebook.visits, correction)
  claim if succeeds { result.visits == corrected(notebook.visits, correction) }
  claim if succeeds {
    are_same_visits(result.visits, notebook.visits) and result.risers.is_empty()
  }

  claim if succeeds { keeps_names(notebook.names, result.names) }

  visits = corrected(notebook.visits, correction)
  var names = copy notebook.names
  names.keep_only(page => visits.any(visit => visit.page == page))
  if correction is :move_to_new(place) {
    give_pet_name(edit names, pond, visits[place].page, place)
  }

  Notebook(visits, [], names)
}

// The visits as they are after this correction.
fn corrected(visits: [Visit], correction: Correction) -> List<Visit> {
  proved require has_no_clash(visits)
  claim succeeds == is_acceptable(visits, correction)
  claim if succeeds { has_no_clash(result) }

  // Only the visits that it's about change, and only in their pages.
  claim if succeeds {
    result.size == visits.size
      and (every place, visit in visits {
        result[place].pinch == visit.pinch and result[place].fish == visit.fish
      })
  }

  claim if succeeds {
    every place, visit in visits {
      if is_gathered(correction, place, visit.page) {
        destination(visits, correction) == result[place].page
      } else {
        result[place].page == visit.page
      }
    }
  }

  target = destination(visits, correction) else fail Refusal.meaningless
  after = List.filled_by(visits.size, place => {
    visit = visits[place]
    if correction.takes(place, visit.page) { Visit { ..visit, page: target } } else { visit }
  })

  if earliest_clash(after) is some(pinch) {
    prove gathers_two(visits, correction, pinch)
    fail Refusal.rose_together(pinch)
  }

  after
}

// Every correction is accepted, right or wrong, unless two fish from one pinch would share a page.
pub spec fn is_acceptable(visits: [Visit], correction: Correction) -> Bool {
  is_offered(visits, correction)
    and (every pinch: Int { not gathers_two(visits, correction, pinch) })
}

// Two notebooks with the same pinches and pages take a correction alike, whoever the fish are.
pub proof fn fish_have_no_bearing(mine: [Visit], yours: [Visit], correction: Correction) {
  require mine.size == yours.size
  require every place, visit in mine {
    visit.pinch == yours[place].pinch and visit.page == yours[place].page
  }

  claim is_acceptable(mine, correction) == is_acceptable(yours, correction)
  claim destination(mine, correction) == destination(yours, correction)
}

spec fn has_page(visits: [Visit], page: PageNumber) -> Bool {
  any visit in visits { visit.page == page }
}

spec fn is_offered(visits: [Visit], correction: Correction) -> Bool {
  match correction {
    :join(one, other) => one != other and has_page(visits, one) and has_page(visits, other)
    :move(place, to) =>
      0 <= place < visits.size and visits[place].page != to and has_page(visits, to)
    :move_to_new(place) =>
      0 <= place < visits.size and visits.count(visit => visit.page == visits[place].page) > 1
  }
}

// Whether a visit is among those that the player is asking to have on one page.
spec fn is_gathered(correction: Correction, place: Int, page: PageNumber) -> Bool {
  match correction {
    :join(one, other) => page == one or page == other
    :move(moved, to) => place == moved or page == to
    :move_to_new(moved) => place == moved
  }
}

spec fn gathers_two(visits: [Visit], correction: Correction, pinch: Int) -> Bool {
  any later, b in visits {
    any earlier, a in visits[..later] {
      a.pinch == pinch
        and b.pinch == pinch
        and is_gathered(correction, earlier, a.page)
        and is_gathered(correction, later, b.page)
    }
  }
}

// The page that a correction puts its visits on, or none if it's meaningless.
pub fn destination(visits: [Visit], correction: Correction) -> PageNumber? {
  claim (result is not none) == is_offered(visits, correction)
  claim if result is some(page) {
    match correction {
      :join(one, other) =>
        page == (if first_visit(visits, one) < first_visit(visits, other) { one } else { other })
      :move(_, to) => page == to
      :move_to_new(_) => 0 <= page < visits.size and not has_page(visits, page)
    }
  }

  pages = visits.map(visit => visit.page)
  match correction {
    :join(one, other) => {
      if one == other { return none }
      pages[min(try pages.find(one), try pages.find(other))]
    }
    :move(place, to) => {
      if (try pages.get(place)) == to or not pages.has(to) { return none }
      to
    }
    :move_to_new(place) => {
      from = try pages.get(place)
      if pages.count(page => page == from) == 1 { return none }
      spare_page(pages, place)
    }
  }
}

// The page that calling this visit new would have begun, or else the first that's free. Numbers
// are used again, so however many corrections are made, the pet names never run out.
fn spare_page(pages: [PageNumber], place: Int) -> PageNumber {
  if not pages.has(place) { return place }
  for page in 0..pages.size {
    if not pages.has(page) { return page }
  }

  panic("two visits share a page, so there are fewer pages than visits")
}

fn Correction.takes(self, place: Int, page: PageNumber) -> Bool {
  match self {
    :join(one, other) => page == one or page == other
    :move(moved, _) | :move_to_new(moved) => place == moved
  }
}

// The first pinch that has two visits on one page.
fn earliest_clash(visits: [Visit]) -> Int? {
  claim (result is none) == has_no_clash(visits)
  claim if result is some(pinch) {
    any later, b in visits {
      any a in visits[..later] { a.pinch == pinch and b.pinch == pinch and a.page == b.page }
    }
  }

  for later, visit in visits {
    if visits[..later].any(other => other.pinch == visit.pinch and other.page == visit.page) {
      return visit.pinch
    }
  }

  none
}
