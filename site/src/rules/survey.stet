// One game, from the first pinch to the guess: which moves are allowed when, and what Undo can take
// back. What a move does to the notebook is in calls.stet, corrections.stet and notebook.stet.
import json { Json }
import ./calls { after_call, after_feeding, can_call }
import ./corrections { Correction, Refusal, after_correction, is_acceptable }
import ./names { Names, Objection }
import ./notebook {
  Notebook, PageNumber, Riser, after_rename, are_calls, are_same_visits, can_rename,
}
import ./pond { Pond }

pub const largest_guess = 99
pub type Guess = Int where 1 <= it <= largest_guess

pub type Stage = feeding | guessing | cleared(guess: Guess)

// What can be done to the notebook at the guess. With no tag, a correction is saved just as it was
// before there were renames.
pub type Change = correction(Correction) | rename((PageNumber, Text))
pub Change is Json { tag = :untagged }

// A change that hasn't been undone, and the notebook as it was just before it.
pub data Revision { change: Change, before: Notebook }

pub type Survey {
  pub readonly pond: Pond,
  pub readonly stage: Stage = :feeding,
  pub readonly pinches_thrown: Size = 0,
  pub readonly notebook: Notebook = Notebook([], [], Names()),
  pub readonly revisions: List<Revision> = [],
}
  claim @pinches_thrown <= @pond.feedings.size
  claim @stage == :feeding or @pinches_thrown == @pond.feedings.size
  // Fish are up from the first pinch until the guess.
  claim @notebook.risers.is_empty() == (@stage != :feeding or @pinches_thrown == 0)
  // They're the ones that the pond sent up for the latest pinch.
  claim @notebook.risers.is_empty() or are_up(@notebook.risers, @pond.feedings[@pinches_thrown - 1])
  // The notebook has just the fish that rose to each earlier pinch, in order.
  claim @notebook.visits.map(visit => (visit.pinch, visit.fish))
    == what_rose(@pond.feedings, feedings_over(@pinches_thrown, @notebook.risers))
  claim every visit in @notebook.visits {
    visit.pinch < feedings_over(@pinches_thrown, @notebook.risers)
  }
  // Any notebook that Undo can bring back has the same visits.
  claim every revision in @revisions {
    are_same_visits(revision.before.visits, @notebook.visits) and revision.before.risers.is_empty()
  }
  // Nothing is corrected until the feeding is over.
  claim @stage != :feeding or @revisions.is_empty()
  // Every call was to a page that had been begun, or began one.
  claim are_calls(
    if @revisions.is_empty() { @notebook.visits } else { @revisions[0].before.visits }
  )

spec fn feedings_over(pinches_thrown: Int, risers: [Riser]) -> Int {
  if risers.is_empty() { pinches_thrown } else { pinches_thrown - 1 }
}

// Each (pinch, fish) of the first few feedings.
pub spec fn what_rose(feedings: [List<Int>], count: Int) -> List<(Int, Int)> {
  if not (0 < count <= feedings.size) { return [] }
  what_rose(feedings, count - 1) + feedings[count - 1].map(fish => (count - 1, fish))
}

spec fn are_up(risers: [Riser], feeding: [Int]) -> Bool {
  risers.size == feeding.size and (every slot, riser in risers { riser.fish == feeding[slot] })
}

pub fn Survey.new(take pond: Pond) -> Survey {
  claim identical(result.pond, pond) and result.stage == :feeding and result.pinches_thrown == 0

  Survey { pond }
}

// Whatever the player does, they're never looking at the same fish twice, or at two that look
// alike.
pub proof fn risers_look_different(survey: Survey, earlier: Int, later: Int) {
  spec risers = survey.notebook.risers

  require 0 <= earlier < later < risers.size

  claim survey.pond.fish[risers[earlier].fish] != survey.pond.fish[risers[later].fish]
}

pub fn Survey.pinches_left(self) -> Int { @pond.feedings.size - @pinches_thrown }

pub fn Survey.call(edit self, slot: Int, page: PageNumber) -> ignorable Bool {
  claim result == can_call(old @notebook, slot, page)
  claim result or identical(self, old self)
  claim if result {
    identical(self, Survey { ..old self, notebook: after_call(old @notebook, @pond, slot, page) })
  }

  if not can_call(@notebook, slot, page) { return false }
  @notebook = after_call(@notebook, @pond, slot, page)
  true
}

pub fn Survey.can_move_on(self) -> Bool {
  @stage == :feeding and @notebook.first_uncalled() is none
}

// Writes down the fish that are up and throws the next pinch, or after the last one asks for the
// guess. It does nothing until every riser has been called.
pub fn Survey.move_on(edit self) -> ignorable Bool {
  claim identical(@pond, old @pond)
  claim result
    == (old @stage == :feeding and (every riser in old @notebook.risers { riser.page is not none }))
  claim result or identical(self, old self)
  claim if result {
    next = @pond.feedings.get(old @pinches_thrown) else []
    identical(@notebook, after_feeding(old @notebook, old @pinches_thrown - 1, next))
  }

  claim if result and old @pinches_left() > 0 {
    @pinches_thrown == old @pinches_thrown + 1 and 2 <= @notebook.risers.size <= 3
  }

  claim if result and old @pinches_left() == 0 { @stage == :guessing }

  if not @can_move_on() { return false }
  next = @pond.feedings.get(@pinches_thrown) else []
  @notebook = after_feeding(@notebook, @pinches_thrown - 1, next)
  if next.is_empty() { @stage = :guessing } else { @pinches_thrown += 1 }
  true
}

// Makes a correction at the guess, or fails with the reason that it's refused.
pub fn Survey.correct(edit self, correction: Correction) {
  claim succeeds == (old @stage == :guessing and is_acceptable(old @notebook.visits, correction))
  claim if fails {
    identical(self, old self)
  } else {
    identical(@notebook, after_correction(old @notebook, @pond, correction))
      and is_revised(self, old self, :correction(correction))
  }

  claim @as_called() == old @as_called()

  if @stage != :guessing { fail Refusal.meaningless }
  @revise(:correction(correction), after_correction(@notebook, @pond, correction))
}

// Renames a page until the water clears, or fails with the reason that it's refused.
pub fn Survey.rename(edit self, page: PageNumber, typed: Str) {
  claim succeeds == (old @stage is not :cleared(_) and can_rename(old @notebook, page, typed))
  claim if fails {
    identical(self, old self)
  } else {
    identical(@notebook, after_rename(old @notebook, page, typed))
  }

  // At the guess, Undo can take it back, unless the name is unchanged.
  claim if succeeds
      and @stage == :guessing
      and @notebook.name_of(page) != old @notebook.name_of(page) {
    is_revised(self, old self, :rename((page, @notebook.name_of(page))))
  } else {
    identical(self, Survey { ..old self, notebook: @notebook })
  }

  claim @as_called().visits == old @as_called().visits
  claim @times_corrected() == old @times_corrected()

  if @stage is :cleared(_) { fail Objection.meaningless }
  after = after_rename(@notebook, page, typed)
  name = after.name_of(page)
  if @stage == :guessing and name != @notebook.name_of(page) {
    @revise(:rename((page, name)), after)
  } else {
    @notebook = after
  }
}

fn Survey.revise(edit self, take change: Change, take after: Notebook) {
  proved require @stage == :guessing
  proved require are_same_visits(after.visits, @notebook.visits) and after.risers.is_empty()

  @revisions.push(Revision { change, before: replace(edit @notebook, after) })
}

// Only the notebook has changed, and the one that it replaced is kept for Undo.
spec fn is_revised(after: Survey, before: Survey, change: Change) -> Bool {
  identical(after, Survey { ..before, notebook: after.notebook, revisions: after.revisions })
    and after.revisions == before.revisions + [Revision { change, before: before.notebook }]
}

// Takes back the latest correction or rename.
pub fn Survey.undo(edit self) -> ignorable Bool {
  claim result == (old @stage == :guessing and not old @revisions.is_empty())
  claim result or identical(self, old self)
  claim identical(self, Survey { ..old self, notebook: @notebook, revisions: @revisions })
  claim if result {
    last = old @revisions.size - 1
    identical(@notebook, old @revisions[last].before) and @revisions == (old @revisions)[..last]
  }

  if @stage != :guessing { return false }
  latest = @revisions.pop() else return false
  @notebook = latest.before
  true
}

// The notebook without any change that was made at the guess.
pub fn Survey.as_called(self) -> read Notebook {
  if @revisions.is_empty() { @notebook } else { @revisions[0].before }
}

// A rename isn't a correction.
pub fn Survey.times_corrected(self) -> Int {
  @revisions.count(revision => revision.change is :correction(_))
}

// Puts back the names that a save has from the feeding, which come before any change at the guess.
pub fn Survey.restore_names(edit self, saved: Map<PageNumber, Text>) {
  claim identical(self, Survey { ..old self, notebook: @notebook })
  claim @notebook.visits == old @notebook.visits and @notebook.risers == old @notebook.risers

  if @stage is not :cleared(_) and @revisions.is_empty() { @notebook.restore_names(saved) }
}

// Takes the player's one guess, and clears the water.
pub fn Survey.clear(edit self, guess: Guess) -> ignorable Bool {
  claim result == (old @stage == :guessing)
  claim identical(self, Survey {
    ..old self,
    stage: if result { :cleared(guess) } else { old @stage },
  })

  if @stage != :guessing { return false }
  @stage = :cleared(guess)
  true
}
