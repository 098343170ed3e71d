// A game in a form that can be saved. It holds only the player's moves, and is restored by playing
// them again, so even damaged text can't produce a survey that breaks the rules.
import json { Json }
import ./notebook { PageNumber }
import ./pond { Pond, PondNumber, Site }
import ./stand_ins { with_stand_ins }
import ./survey { Change, Guess, Survey }

// `calls` has the call for each fish that has risen so far, in order, and `names` is what the
// feeding left on the pages. `changes` leaves out those that were undone. An older save may have
// neither.
pub data Progress {
  site: Site,
  number: PondNumber,
  times_moved_on: Int,
  calls: List<PageNumber?>,
  names: Map<PageNumber, Text> = Map(),
  changes: List<Change> = [],
  guess: Guess?,
}

// Saves that are already in tabs have these keys.
pub Progress is Json {
  calls as "names"
  names as "titles"
  changes as "corrections"
}

pub fn progress_of(survey: Survey) -> Progress {
  claim result.site == survey.pond.site and result.number == survey.pond.number

  Progress {
    site: survey.pond.site,
    number: survey.pond.number,
    times_moved_on: survey.pinches_thrown + (if survey.stage == :feeding { 0 } else { 1 }),
    calls: survey.as_called().visits.map(visit => some(visit.page))
      + survey.notebook.risers.map(riser => riser.page),
    names: survey.as_called().names.by_page,
    changes: survey.revisions.map(revision => revision.change),
    guess: if survey.stage is :cleared(guess) { some(guess) } else { none },
  }
}

pub fn Progress.resume(self) -> Survey {
  // Even a damaged save opens the pond that it names, and no guess but its own.
  claim result.pond == Pond(@site, @number)
  claim if result.stage is :cleared(guess) { @guess == guess }

  var survey = Survey(Pond(@site, @number))
  for _ in 0..@times_moved_on {
    if not survey.move_on() { break }
    for slot in 0..survey.notebook.risers.size {
      if @calls.get(survey.notebook.visits.size + slot) is some(some(page)) {
        survey.call(slot, page)
      }
    }
  }

  Progress { names, changes, .. } = with_stand_ins(self)
  survey.restore_names(names)

  // Each change was made to what the last one left, so none can follow one that's damaged.
  for change in changes {
    match change {
      :correction(correction) => survey.correct(correction) catch _ { break }
      :rename((page, name)) => survey.rename(page, name) catch _ { break }
    }
  }

  if @guess is some(guess) { survey.clear(guess) }
  survey
}
