// Lists the whole pond, for when the water has cleared.
import ./rules/album { pages_of }
import ./rules/notebook { Notebook }
import ./rules/survey { Survey }

// A fish with one page is `known`, or `confused` if it went by other fish's names as well. One with
// several is `recounted`. One that rose and has none is `mistaken`, which holds the first name that
// it was given.
pub type Standing =
  | unseen
  | known(Text)
  | confused(Text)
  | recounted(name: Text, times: Int)
  | mistaken(Text)

pub data Resident { key fish: Int, standing: Standing, pinches: List<Int> }

// The fish come in the order that they first rose, and then those that never did.
pub fn roll_call(survey: Survey) -> List<Resident> {
  // Each of the pond's fish is listed once.
  claim result.size == survey.pond.fish.size
  claim every fish in 0..survey.pond.fish.size {
    any resident in result { resident.fish == fish }
  }

  // A fish is said never to have risen just when it didn't.
  claim every resident in result {
    (resident.standing == :unseen)
      == (every visit in survey.notebook.visits { visit.fish != resident.fish })
  }

  // No fish is listed under another's name, or said to be mistaken if it has one of its own.
  claim every resident in result {
    is_rightly_named(survey.notebook, resident.fish, resident.standing)
  }

  // No fish is said to have been counted more or fewer times than it has pages.
  claim every resident in result {
    tells_of(
      resident.standing,
      survey.notebook.pages().count(page => survey.notebook.fish_on(page) == resident.fish),
    )
  }

  // Each is listed with just the pinches that it came to.
  claim every resident in result {
    every pinch: Int {
      resident.pinches.has(pinch) == (any visit in survey.notebook.visits {
        visit.fish == resident.fish and visit.pinch == pinch
      })
    }
  }

  var residents = List.filled_by(survey.pond.fish.size, fish => Resident {
    fish,
    standing: standing_of(survey.notebook, fish),
    pinches: pinches_of(survey.notebook, fish),
  })

  residents.sort_by(
    resident => survey.notebook.visits.find_where(visit => visit.fish == resident.fish)
      else survey.notebook.visits.size
  )
  residents
}

fn pinches_of(notebook: Notebook, fish: Int) -> List<Int> {
  claim every pinch: Int {
    result.has(pinch)
      == (any visit in notebook.visits { visit.fish == fish and visit.pinch == pinch })
  }

  notebook.visits.filter(visit => visit.fish == fish).map(visit => visit.pinch)
}

spec fn is_rightly_named(notebook: Notebook, fish: Int, standing: Standing) -> Bool {
  match standing {
    :unseen => true
    :known(name) | :confused(name) | :recounted(name, _) => any page in notebook.pages() {
      notebook.fish_on(page) == fish and name == notebook.name_of(page)
    }
    :mistaken(name) => (every page in notebook.pages() { notebook.fish_on(page) != fish })
      and (any visit in notebook.visits {
        visit.fish == fish and name == notebook.name_of(visit.page)
      })
  }
}

// Whether a player would take this standing to mean that many pages.
spec fn tells_of(standing: Standing, pages: Int) -> Bool {
  match standing {
    :unseen | :mistaken(_) => pages == 0
    :known(_) | :confused(_) => pages == 1
    :recounted(_, times) => pages == times and times > 1
  }
}

fn standing_of(notebook: Notebook, fish: Int) -> Standing {
  claim (result == :unseen) == (every visit in notebook.visits { visit.fish != fish })
  claim is_rightly_named(notebook, fish, result)
  claim tells_of(result, notebook.pages().count(page => notebook.fish_on(page) == fish))

  called = pages_of(notebook.visits, fish)
  first_called = called.first() else return :unseen
  own_page = notebook.pages().first_where(page => notebook.fish_on(page) == fish)
    else return :mistaken(notebook.name_of(first_called))
  name = notebook.name_of(own_page)
  times = notebook.times_counted(fish)
  if times > 1 { return :recounted(name, times) }
  if called.size > 1 { :confused(name) } else { :known(name) }
}

pub fn Resident.label(self) -> Text {
  match @standing {
    :unseen => "never rose"
    :known(name) | :confused(name) => name
    :mistaken(name) => "not {name}"
    :recounted(name, times) => "{name} ×{times}"
  }
}
