// What a feeding does to the notebook: each fish that's up is called, and then written down.
import ./notebook { Notebook, PageNumber, Riser, Visit, are_calls, keeps_names }
import ./pet_names { give_pet_name }
import ./pond { Pond }

// A riser has to be called a new fish, or one from the notebook.
pub fn can_call(notebook: Notebook, slot: Int, page: PageNumber) -> Bool {
  spec is_known = any visit in notebook.visits { visit.page == page }
  claim result
    == (0 <= slot < notebook.risers.size and (is_known or page == notebook.new_page(slot)))

  0 <= slot < notebook.risers.size
    and (page == notebook.new_page(slot) or notebook.visit_count(page) > 0)
}

// Says who the riser in this slot is. If another had been given that page, it goes back to being
// uncalled.
pub fn after_call(take notebook: Notebook, pond: Pond, slot: Int, page: PageNumber) -> Notebook {
  proved require can_call(notebook, slot, page)
  claim identical(result.visits, notebook.visits) and keeps_names(notebook.names, result.names)
  claim result.risers.size == notebook.risers.size
  claim result.risers[slot] == Riser { ..notebook.risers[slot], page }
  claim every other, riser in notebook.risers {
    other == slot
      or result.risers[other]
        == (if riser.page == page { Riser { ..riser, page: none } } else { riser })
  }

  fresh = notebook.new_page(slot)
  var (visits, risers, names) = notebook.into_parts()
  if page != fresh {
    names.keep_only(other => other != fresh)
  } else if not names.by_page.has(fresh) {
    give_pet_name(edit names, pond, fresh, fresh)
  }

  if risers.find_where(riser => riser.page == page) is some(holder) { risers[holder].page = none }
  risers[slot].page = page
  Notebook(visits, risers, names)
}

// Writes down the fish that came to this pinch, and puts the `next` ones in their place.
pub fn after_feeding(take notebook: Notebook, pinch: Int, next: [Int]) -> Notebook {
  proved require every riser in notebook.risers { riser.page is not none }
  proved require are_calls(notebook.visits)
  proved require every visit in notebook.visits { visit.pinch < pinch }
  claim identical(result.names, notebook.names) and are_calls(result.visits)
  claim result.risers == next.map(fish => Riser { fish, page: none })

  // The visits grow by exactly the fish that were up, on the pages that they were given.
  claim result.visits.size == notebook.visits.size + notebook.risers.size
  claim every place, visit in notebook.visits { result.visits[place] == visit }
  claim every slot, riser in notebook.risers {
    records(result.visits[notebook.visits.size + slot], riser, pinch)
  }

  var (visits, risers, names) = notebook.into_parts()
  visits.append(risers.map(riser => written_down(riser, pinch)))
  Notebook(visits, next.map(fish => Riser { fish }), names)
}

fn written_down(riser: Riser, pinch: Int) -> Visit {
  Visit { pinch, fish: riser.fish, page: riser.page else panic("every riser has been called") }
}

spec fn records(visit: Visit, riser: Riser, pinch: Int) -> Bool {
  visit.pinch == pinch and visit.fish == riser.fish and riser.page == visit.page
}
