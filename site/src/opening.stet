// Decides which game the page opens with, and keeps it for a reload.
import json
import router
import ./rules/pond { Pond, PondNumber, Site, ponds_at_a_site }
import ./rules/progress { Progress, progress_of }
import ./rules/survey { Survey }

// Each tab has its own game, so two of them can't write over each other.
const saved_game = "game"

// Returns false if the browser's storage is full or refused.
pub fn save(survey: Survey) -> Bool {
  Storage.set(:tab, saved_game, json.encode(progress_of(survey)))
}

// The saved game goes on, unless a link asks for a different pond. Whatever a link leaves out or
// garbles is chosen for it.
pub fn opening_survey() -> Survey {
  site = Site.from_name(router.query("site") else "")
  number = number_in_address()
  if json.try_decode<Progress>(Storage.get(:tab, saved_game) else "") is some(saved) {
    is_wanted = (site else saved.site) == saved.site and (number else saved.number) == saved.number
    if is_wanted { return saved.resume() }
  }

  Survey(Pond(site else :courtyard, number else random_number()))
}

fn number_in_address() -> PondNumber? { PondNumber.of(try (try router.query("pond")).to_int()) }

pub fn random_number() -> PondNumber { 1 + Random.below(ponds_at_a_site) }
