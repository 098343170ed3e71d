import test_tabs
import ../eyesight { portrait }
import ../players { open_game, played_perfectly }
import ../roll_call { roll_call }
import ../rules/markings { Feature, Markings }
import ../rules/notebook { PageNumber }
import ../rules/pond { Pond, Site }
import ../rules/survey { Survey }

const varied_ponds = [206, 289, 5]

// The features have 4, 3, 3, 3, 3, 3, 3, 2, 2 and 2 looks, which pair up in 351 ways.
test "the fish that rise in the varied ponds pair each look with every other" {
  var pairings = Set<Text>()
  for number in varied_ponds {
    pond = Pond(:mill, number)
    for fish in pond.feedings.flat_map(risers => risers).map(riser => pond.fish[riser]) {
      for later, b in Feature.all {
        for a in Feature.all[..later] {
          pairings.add("{fish.look(a)} {a.name}, {fish.look(b)} {b.name}")
        }
      }
    }
  }

  expect pairings.size == 351
}

// The fish that made this page's earliest visit.
fn first_on(survey: Survey, page: PageNumber) -> Markings {
  survey.pond.fish[survey.notebook.visits.filter(visit => visit.page == page)[0].fish]
}

test "a pencil sketch shows every feature of its fish but the coat" with test_tabs {
  set_time_limit(3m)
  for number in varied_ponds {
    survey = played_perfectly(Pond(:mill, number))
    tab = open_game(survey)
    for place, page in survey.notebook.pages() {
      expect portrait(tab, ".page:nth-child({place + 1})")
        == first_on(survey, page).description(with_coat: false)
    }

    tab.close()
  }
}

test "a portrait in the album shows every feature of its fish" with test_tabs {
  set_time_limit(3m)
  for number in varied_ponds {
    var survey = played_perfectly(Pond(:mill, number))
    survey.clear(20)
    tab = open_game(survey)
    for place, resident in roll_call(survey) {
      expect portrait(tab, ".everyone .page:nth-child({place + 1})")
        == survey.pond.fish[resident.fish].description()
    }

    tab.close()
  }
}

test "the courtyard's and the garden's notebooks are in color" with test_tabs {
  set_time_limit(3m)
  for site in [Site.courtyard, :garden] {
    survey = played_perfectly(Pond(site, 42))
    tab = open_game(survey)
    for place, page in survey.notebook.pages() {
      expect portrait(tab, ".page:nth-child({place + 1})") == first_on(survey, page).description()
    }

    tab.close()
  }
}
