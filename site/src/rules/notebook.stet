// The notebook: what rose, the page that the player put each visit on, and the pages' names.
// calls.stet changes it during a feeding, and corrections.stet at the guess.
import ./names { Names, Objection, can_have, differ_only_at, tidy_name }

// Until the notebook is corrected, a page's number is the place of the visit that began it. The
// player never sees it, and a rename doesn't change it.
pub type PageNumber = Int

// One fish at one pinch. `fish` is who it really was, and `page` is who the player took it for.
pub data Visit { pinch: Int, fish: Int, page: PageNumber }

// A fish that's at the surface now. It has no page until the player calls it.
pub data Riser { fish: Int, page: PageNumber? = none }

// `visits` has the feedings that are over, and `risers` has the one that's going on.
pub type Notebook {
  pub readonly visits: List<Visit>,
  pub readonly risers: List<Riser>,
  pub readonly names: Names,
}
  claim is_sound(@visits, @risers, @names)

pub fn Notebook.new(
  take visits: List<Visit>,
  take risers: List<Riser>,
  take names: Names,
) -> Notebook {
  proved require is_sound(visits, risers, names)

  Notebook { visits, risers, names }
}

// Another module changes a notebook by taking it apart and making a new one, which copies nothing.
pub fn Notebook.into_parts(take self) -> (List<Visit>, List<Riser>, Names) {
  Notebook { visits, risers, names } = take self
  (visits, risers, names)
}

// What holds for every notebook, including those that are kept for Undo.
spec fn is_sound(visits: [Visit], risers: [Riser], names: Names) -> Bool {
  // Two fish that rose together can't be the same one, so they never share a page.
  are_apart = has_no_clash(visits)
    and (every i, a in risers {
      every j, b in risers { i == j or a.page is none or a.page != b.page }
    })

  // Every page's number is below the count of visits, so each can have a pet name of its own.
  are_small = every visit in visits { 0 <= visit.page < visits.size }

  // Every page has a name, and none is left over from a page that has gone.
  are_named = every page: PageNumber {
    names.by_page.has(page)
      == ((any visit in visits { visit.page == page })
        or (any riser in risers { riser.page == page }))
  }

  // While fish are up, every call is to a page that had been begun, or begins one.
  are_called = (risers.is_empty() or are_calls(visits))
    and (every slot, riser in risers {
      if riser.page is some(page) { page == visits.size + slot or is_page(visits, page) }
    })

  are_apart and are_small and are_named and are_called
}

pub spec fn has_no_clash(visits: [Visit]) -> Bool {
  every later, b in visits {
    every a in visits[..later] { a.pinch != b.pinch or a.page != b.page }
  }
}

// Each visit either began its page, or went on one that an earlier visit began.
pub spec fn are_calls(visits: [Visit]) -> Bool {
  every place, visit in visits { visit.page <= place and is_page(visits, visit.page) }
}

spec fn is_page(visits: [Visit], page: PageNumber) -> Bool {
  0 <= page < visits.size and visits[page].page == page
}

// Every page that's still there has the name that it had.
pub spec fn keeps_names(before: Names, after: Names) -> Bool {
  every page, name in before.by_page { not after.by_page.has(page) or after.by_page[page] == name }
}

pub spec fn are_same_visits(one: [Visit], other: [Visit]) -> Bool {
  one.size == other.size
    and (every place, visit in one {
      visit.pinch == other[place].pinch and visit.fish == other[place].fish
    })
}

pub fn Notebook.pages(self) -> List<PageNumber> {
  // Every visit is on one of the pages, and none of them is empty.
  claim every page: PageNumber {
    result.has(page) == (any visit in @visits { visit.page == page })
  }

  // The pages are in the order of their first visits, so none is shown or counted twice.
  claim every later, b in result {
    every a in result[..later] { first_visit(@visits, a) < first_visit(@visits, b) }
  }

  var pages = List<PageNumber>()
  for visit in @visits {
    if not pages.has(visit.page) { pages.push(visit.page) }
  }

  pages
}

// A page shows the fish that made its earliest visit. One with no visit shows none.
pub fn Notebook.fish_on(self, page: PageNumber) -> Int? {
  claim result == @visits.get(first_visit(@visits, page))?.fish

  @visits.first_where(visit => visit.page == page)?.fish
}

pub spec fn first_visit(visits: [Visit], page: PageNumber) -> Int {
  visits.find_where(visit => visit.page == page) else -1
}

pub fn Notebook.name_of(self, page: PageNumber) -> Text { @names.by_page[page] }

pub fn Notebook.visit_count(self, page: PageNumber) -> Int {
  @visits.count(visit => visit.page == page)
}

// A fish is counted once for each page that shows it, however many its visits are on.
pub fn Notebook.times_counted(self, fish: Int) -> Int {
  @pages().count(page => @fish_on(page) == fish)
}

// The page that the riser in this slot gets if the player calls it new.
pub fn Notebook.new_page(self, slot: Int) -> PageNumber {
  // Calling a fish new never merges it with another.
  claim if slot >= 0 {
    every visit in @visits { visit.page != result }
  }

  claim every other, riser in @risers { slot < 0 or other == slot or riser.page != result }

  @visits.size + slot
}

pub fn Notebook.first_uncalled(self) -> Int? { @risers.find_where(riser => riser.page is none) }

// Gives a page what was typed as its name, or fails with the reason that it's refused.
pub fn after_rename(notebook: Notebook, page: PageNumber, typed: Str) -> Notebook {
  claim succeeds == can_rename(notebook, page, typed)
  claim if succeeds { result.name_of(page) == tidy_name(typed) }

  // No other page's name changes, and no call or visit does. Every count, estimate and star is
  // worked out from those.
  claim if succeeds {
    differ_only_at(result.names, notebook.names, page)
      and identical(result, Notebook { ..notebook, names: result.names })
  }

  if not notebook.names.by_page.has(page) { fail Objection.meaningless }
  var names = copy notebook.names
  names.give(page, typed)
  Notebook { ..notebook, names }
}

pub spec fn can_rename(notebook: Notebook, page: PageNumber, typed: Str) -> Bool {
  notebook.names.by_page.has(page) and can_have(notebook.names, page, tidy_name(typed))
}

// Takes the saved names all at once, since two pages may have swapped theirs. If any is refused,
// the save is damaged, and none is taken.
pub fn Notebook.restore_names(edit self, saved: Map<PageNumber, Text>) {
  claim identical(self, Notebook { ..old self, names: @names })

  var restored = Names()
  for page, name in @names.by_page {
    restored.give(page, saved.get(page) else name) catch _ { return }
  }

  @names = restored
}
