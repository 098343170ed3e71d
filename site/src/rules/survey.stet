// One game: the pinches thrown so far, what the player called each fish, their corrections and
// renames, and the final guess.
import json { Json }
import ./corrections { Correction, Refusal, corrected, is_acceptable }
import ./names { Objection, Names, can_have, differ_only_at, tidy_name }
import ./pond { Pond }

pub const largest_guess = 99
pub type Guess = Int where 1 <= it <= largest_guess

// Until the notebook is corrected, a page's number is the place of the visit that began it. The
// player never sees it, and a rename doesn't change it.
pub type PageNumber = Int

// One fish at one pinch. `fish` is who it really was, and `page` is who the player took it for.
pub data Visit { pinch: Int, fish: Int, page: PageNumber }

// A fish that's at the surface now. It has no page until the player calls it.
pub data Riser { fish: Int, page: PageNumber? = none }

pub type Stage = feeding | guessing | cleared(guess: Guess)

// What can be done to the notebook at the guess. With no tag, a correction is saved just as it was
// before there were renames.
pub type Change = correction(Correction) | rename((PageNumber, Text))
pub Change is Json { tag = :untagged }

// A change that hasn't been undone, and the visits and names as they were just before it.
pub data Revision { change: Change, before: List<Visit>, names: Names }

// `visits` has the feedings that are over, with any corrections made, and `risers` has the one
// that's going on.
pub type Survey {
  pub readonly pond: Pond,
  pub readonly stage: Stage = :feeding,
  pub readonly pinches_thrown: Size = 0,
  pub readonly visits: List<Visit> = [],
  pub readonly risers: List<Riser> = [],
  pub readonly names: Names = Names(),
  pub readonly revisions: List<Revision> = [],
}
  claim @pinches_thrown <= @pond.feedings.size
  claim @stage == :feeding or (@pinches_thrown == @pond.feedings.size and @risers.is_empty())
  // The fish at the surface are the ones that the pond sent up for the latest pinch.
  claim @risers.is_empty()
    or (@pinches_thrown > 0 and are_up(@risers, @pond.feedings[@pinches_thrown - 1]))
  // Two fish that are up together can't be the same one, so they never share a page.
  claim every i, a in @risers {
    every j, b in @risers { i == j or a.page is none or a.page != b.page }
  }
  // Fish are up from the first pinch until the guess.
  claim @stage != :feeding or @pinches_thrown == 0 or not @risers.is_empty()
  // The record has just the fish that rose to each earlier pinch, in order.
  claim @visits.map(visit => (visit.pinch, visit.fish))
    == what_rose(@pond.feedings, feedings_over(@pinches_thrown, @risers))
  // No page has two visits from one pinch.
  claim has_no_clash(@visits)
  // Every page's number is below the count of visits, so each can have a pet name of its own.
  claim has_small_numbers(@visits)
  // Every page has a name, and none is left over from a page that has gone.
  claim are_named(@names, @visits, @risers)
  // All that is as true of any notebook that Undo can bring back.
  claim every revision in @revisions {
    are_same_visits(revision.before, @visits)
      and has_no_clash(revision.before)
      and has_small_numbers(revision.before)
      and are_named(revision.names, revision.before, [])
  }
  claim every visit in @visits { visit.pinch < feedings_over(@pinches_thrown, @risers) }
  // Nothing is corrected until the feeding is over.
  claim @stage != :feeding or @revisions.is_empty()
  // Every call was to a page that had been begun, or begins one.
  claim are_calls(if @revisions.is_empty() { @visits } else { @revisions[0].before })
  claim every slot, riser in @risers {
    if riser.page is some(page) { page == @visits.size + slot or is_page(@visits, page) }
  }

spec fn feedings_over(pinches_thrown: Int, risers: [Riser]) -> Int {
  if risers.is_empty() { pinches_thrown } else { pinches_thrown - 1 }
}

// Each (pinch, fish) of the first few feedings.
pub spec fn what_rose(feedings: [List<Int>], count: Int) -> List<(Int, Int)> {
  if not (0 < count <= feedings.size) { return [] }
  what_rose(feedings, count - 1) + feedings[count - 1].map(fish => (count - 1, fish))
}

pub spec fn has_no_clash(visits: [Visit]) -> Bool {
  every later, b in visits {
    every a in visits[..later] { a.pinch != b.pinch or a.page != b.page }
  }
}

spec fn has_small_numbers(visits: [Visit]) -> Bool {
  every visit in visits { 0 <= visit.page < visits.size }
}

spec fn are_named(names: Names, visits: [Visit], risers: [Riser]) -> Bool {
  every page: PageNumber {
    names.by_page.has(page)
      == ((any visit in visits { visit.page == page })
        or (any riser in risers { riser.page == page }))
  }
}

// Every page that's still there has the name that it had.
spec fn keeps_names(before: Names, after: Names) -> Bool {
  every page, name in before.by_page { not after.by_page.has(page) or after.by_page[page] == name }
}

spec fn are_same_visits(one: [Visit], other: [Visit]) -> Bool {
  one.size == other.size
    and (every place, visit in one {
      visit.pinch == other[place].pinch and visit.fish == other[place].fish
    })
}

spec fn are_calls(visits: [Visit]) -> Bool {
  every place, visit in visits { visit.page <= place and is_page(visits, visit.page) }
}

spec fn is_page(visits: [Visit], page: PageNumber) -> Bool {
  0 <= page < visits.size and visits[page].page == page
}

spec fn are_up(risers: [Riser], feeding: [Int]) -> Bool {
  risers.size == feeding.size and (every slot, riser in risers { riser.fish == feeding[slot] })
}

pub fn Survey.new(take pond: Pond) -> Survey {
  claim identical(result.pond, pond) and result.stage == :feeding and result.pinches_thrown == 0

  Survey { pond }
}

// Whatever the player does, they're never looking at the same fish twice, or at two that look
// alike.
pub proof fn risers_look_different(survey: Survey, earlier: Int, later: Int) {
  require 0 <= earlier < later < survey.risers.size
  claim survey.pond.fish[survey.risers[earlier].fish] != survey.pond.fish[survey.risers[later].fish]
}

pub fn Survey.pinches_left(self) -> Int { @pond.feedings.size - @pinches_thrown }

// The page that the riser in this slot gets if the player calls it new.
pub fn Survey.new_page(self, slot: Int) -> PageNumber {
  // Calling a fish new never merges it with another.
  claim if slot >= 0 {
    every visit in @visits { visit.page != result }
  }

  claim every other, riser in @risers { slot < 0 or other == slot or riser.page != result }

  @visits.size + slot
}

pub fn Survey.pages(self) -> List<PageNumber> {
  // Every visit is on one of the pages, and none of them is empty.
  claim every page: PageNumber {
    result.has(page) == (any visit in @visits { visit.page == page })
  }

  // The pages are in the order of their first visits, so none is shown or counted twice.
  claim every later, b in result {
    every a in result[..later] { first_visit(@visits, a) < first_visit(@visits, b) }
  }

  var pages = List<PageNumber>()
  for visit in @visits {
    if not pages.has(visit.page) { pages.push(visit.page) }
  }

  pages
}

// A page shows the fish that made its earliest visit. One with no visit shows none.
pub fn Survey.fish_on(self, page: PageNumber) -> Int? {
  claim result == @visits.get(first_visit(@visits, page))?.fish

  @visits.first_where(visit => visit.page == page)?.fish
}

pub spec fn first_visit(visits: [Visit], page: PageNumber) -> Int {
  visits.find_where(visit => visit.page == page) else -1
}

// A fish is counted once for each page that shows it, however many its visits are on.
pub fn Survey.times_counted(self, fish: Int) -> Int {
  @pages().count(page => @fish_on(page) == fish)
}

pub fn Survey.times_seen(self, page: PageNumber) -> Int {
  @visits.count(visit => visit.page == page)
}

pub fn Survey.name_of(self, page: PageNumber) -> Text { @names.by_page[page] }

// A rename isn't a correction.
pub fn Survey.times_corrected(self) -> Int {
  @revisions.count(revision => revision.change is :correction(_))
}

pub fn Survey.first_uncalled(self) -> Int? { @risers.find_where(riser => riser.page is none) }

pub fn Survey.can_move_on(self) -> Bool { @stage == :feeding and @first_uncalled() is none }

// Says who the riser in this slot is, which has to be a new fish or one from the notebook. If
// another riser had been given that page, it goes back to being uncalled.
pub fn Survey.call(edit self, slot: Int, page: PageNumber) -> ignorable Bool {
  spec is_allowed = page == old @new_page(slot) or old @pages().has(page)
  claim result == (0 <= slot < old @risers.size and is_allowed)
  claim identical(self, Survey { ..old self, risers: @risers, names: @names })
  claim if result { @risers[slot].page == page } else { identical(self, old self) }
  claim every other, riser in old @risers {
    loses_page = result and riser.page == page
    other == slot
      or @risers[other] == (if loses_page { Riser { ..riser, page: none } } else { riser })
  }

  claim keeps_names(old @names, @names)

  if not (0 <= slot < @risers.size) { return false }
  if page != @new_page(slot) and not @pages().has(page) { return false }

  fresh = @new_page(slot)
  if page != fresh {
    @names.keep_only(other => other != fresh)
  } else if not @names.by_page.has(fresh) {
    @names.begin(@pond, fresh, fresh)
  }

  if @risers.find_where(riser => riser.page == page) is some(holder) { @risers[holder].page = none }
  @risers[slot].page = page
  true
}

// Writes down the fish that are up and throws the next pinch, or after the last one asks for the
// guess. It does nothing until every riser has been called.
pub fn Survey.move_on(edit self) -> ignorable Bool {
  claim identical(@pond, old @pond) and identical(@names, old @names)
  claim result
    == (old @stage == :feeding and (every riser in old @risers { riser.page is not none }))
  claim result or identical(self, old self)
  claim if result and old @pinches_left() > 0 {
    @pinches_thrown == old @pinches_thrown + 1 and 2 <= @risers.size <= 3
  }

  claim if result {
    every riser in @risers { riser.page is none }
  }

  claim if result and old @pinches_left() == 0 { @stage == :guessing }

  // The record grows by exactly the fish that were up, on the pages that they were given.
  claim if result { @visits.size == old @visits.size + old @risers.size }
  claim every place, visit in old @visits { @visits[place] == visit }
  claim every slot, riser in old @risers {
    if result {
      records(@visits[old @visits.size + slot], riser, old @pinches_thrown - 1)
    }
  }

  if not @can_move_on() { return false }
  @visits.append(@risers.map(riser => written_down(riser, @pinches_thrown - 1)))
  if @pond.feedings.get(@pinches_thrown) is some(feeding) {
    @risers = feeding.map(fish => Riser { fish })
    @pinches_thrown += 1
  } else {
    @risers = []
    @stage = :guessing
  }

  true
}

fn written_down(riser: Riser, pinch: Int) -> Visit {
  Visit { pinch, fish: riser.fish, page: riser.page else panic("every riser has been called") }
}

spec fn records(visit: Visit, riser: Riser, pinch: Int) -> Bool {
  visit.pinch == pinch and visit.fish == riser.fish and riser.page == visit.page
}

// Makes a correction, or fails with the reason that it's refused.
pub fn Survey.correct(edit self, correction: Correction) {
  claim succeeds == (old @stage == :guessing and is_acceptable(old @visits, correction))
  claim if fails {
    identical(self, old self)
  } else {
    @visits == corrected(old @visits, correction)
  }

  // The fish, what rose and the first calls stay as they were.
  claim identical(self, Survey {
    ..old self,
    visits: @visits,
    names: @names,
    revisions: @revisions,
  })

  claim are_same_visits(@visits, old @visits) and @as_called() == old @as_called()

  claim keeps_names(old @names, @names)

  // The notebook is kept for Undo.
  claim if succeeds {
    @revisions
      == old @revisions
        + [Revision { change: :correction(correction), before: old @visits, names: old @names }]
  }

  if @stage != :guessing { fail Refusal.meaningless }
  after = corrected(@visits, correction)
  var names = copy @names
  names.keep_only(page => after.any(visit => visit.page == page))
  if correction is :move_to_new(place) { names.begin(@pond, after[place].page, place) }
  @revisions.push(Revision {
    change: :correction(correction),
    before: replace(edit @visits, after),
    names: replace(edit @names, names),
  })
}

// Gives a page what was typed as its name, or fails with the reason that it's refused.
pub fn Survey.rename(edit self, page: PageNumber, typed: Str) {
  claim succeeds
    == (old @stage is not :cleared(_)
      and (old @names).by_page.has(page)
      and can_have(old @names, page, tidy_name(typed)))
  claim if fails { identical(self, old self) } else { @name_of(page) == tidy_name(typed) }

  // No other page's name changes, and no call or visit does. Every count, estimate and star is
  // worked out from those.
  claim differ_only_at(@names, old @names, page)
  claim identical(self, Survey { ..old self, names: @names, revisions: @revisions })
  claim @as_called() == old @as_called() and @times_corrected() == old @times_corrected()

  // At the guess, the notebook is kept for Undo, unless the name is unchanged.
  claim if succeeds and @stage == :guessing and @name_of(page) != old @name_of(page) {
    @revisions
      == old @revisions + [
        Revision {
          change: :rename((page, @name_of(page))),
          before: old @visits,
          names: old @names,
        },
      ]
  } else {
    @revisions == old @revisions
  }

  if @stage is :cleared(_) or not @names.by_page.has(page) { fail Objection.meaningless }
  before = copy @names
  @names.give(page, typed)
  if @stage == :guessing and @name_of(page) != before.by_page[page] {
    @revisions.push(Revision {
      change: :rename((page, @name_of(page))),
      before: @visits,
      names: before,
    })
  }
}

// Puts back the names that a save has from the feeding, which come before any change at the guess.
pub fn Survey.restore_names(edit self, saved: Map<PageNumber, Text>) {
  claim identical(self, Survey { ..old self, names: @names })

  if @stage is not :cleared(_) and @revisions.is_empty() { @names.restore(saved) }
}

// Takes back the latest correction or rename.
pub fn Survey.undo(edit self) -> ignorable Bool {
  claim result == (old @stage == :guessing and not old @revisions.is_empty())
  claim result or identical(self, old self)
  claim identical(self, Survey {
    ..old self,
    visits: @visits,
    names: @names,
    revisions: @revisions,
  })

  claim if result {
    last = old @revisions.size - 1
    @visits == old @revisions[last].before
      and @revisions == (old @revisions)[..last]
      and identical(@names, old @revisions[last].names)
  }

  if @stage != :guessing { return false }
  latest = @revisions.pop() else return false
  @visits = latest.before
  @names = latest.names
  true
}

// The visits on the pages that they were first given.
pub fn Survey.as_called(self) -> [Visit] {
  if @revisions.is_empty() { @visits } else { @revisions[0].before }
}

// The names without any change that was made at the guess.
pub fn Survey.names_as_called(self) -> read Names {
  if @revisions.is_empty() { @names } else { @revisions[0].names }
}

// Takes the player's one guess, and clears the water.
pub fn Survey.clear(edit self, guess: Guess) -> ignorable Bool {
  claim result == (old @stage == :guessing)
  claim identical(self, Survey {
    ..old self,
    stage: if result { :cleared(guess) } else { old @stage },
  })

  if @stage != :guessing { return false }
  @stage = :cleared(guess)
  true
}
