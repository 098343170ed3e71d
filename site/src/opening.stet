// Decides which game the page opens with, and keeps it for a reload.
import json
import router
import ./rules/pond { Pond, PondNumber, Site, ponds_at_a_site }
import ./rules/progress { Progress, progress_of }
import ./rules/survey { Survey }

// Each tab has its own games, so two of them can't write over each other. It keeps one for each
// pond that it's been to and hasn't left, and a copy of the latest.
const latest_game = "game"

fn key_of(pond: Pond) -> Text { "game/{pond.site.name}/{pond.number}" }

// Returns false if the browser's storage is full or refused.
pub fn save(survey: Survey) -> Bool {
  text = json.encode(progress_of(survey))
  Storage.set(:tab, latest_game, text) and Storage.set(:tab, key_of(survey.pond), text)
}

pub fn forget(pond: Pond) { _ = Storage.set(:tab, key_of(pond), none) }

fn saved_under(key: Str) -> Progress? { json.try_decode<Progress>(try Storage.get(:tab, key)) }

pub fn saved_game_at(pond: Pond) -> Survey? { saved_under(key_of(pond))?.resume() }

pub fn game_at(pond: Pond) -> Survey { saved_game_at(pond) else Survey(pond) }

// The latest game goes on, unless a link asks for a different pond. Whatever a link leaves out or
// garbles is chosen for it.
pub fn opening_survey() -> Survey {
  site = site_in_address()
  number = number_in_address()
  if saved_under(latest_game) is some(saved) {
    is_wanted = (site else saved.site) == saved.site and (number else saved.number) == saved.number
    if is_wanted { return saved.resume() }
  }

  game_at(Pond(site else :courtyard, number else random_number()))
}

pub fn address_of(pond: Pond) -> Href { "/?site={pond.site.name}&pond={pond.number}" }

// Whether the address gives a site or a pond that can't be read. Leaving one out isn't damage.
pub fn is_address_damaged() -> Bool {
  (router.query("site") is not none and site_in_address() is none)
    or (router.query("pond") is not none and number_in_address() is none)
}

fn site_in_address() -> Site? { Site.from_name(try router.query("site")) }

fn number_in_address() -> PondNumber? { PondNumber.of(try (try router.query("pond")).to_int()) }

pub fn random_number() -> PondNumber { 1 + Random.below(ponds_at_a_site) }
