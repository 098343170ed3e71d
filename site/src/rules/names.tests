import random { Rng }
import ../roll_call { Resident, Standing }
import ../wording { letter }
import ./corrections { Correction }
import ./pet_names { pet_name, pet_names }
import ./pond { Pond, PondNumber, Site }
import ./progress { restored }
import ./survey { Survey }

// What becomes of a name for page 0, in a notebook whose page 1 is "Zoë Blue".
fn given(typed: Str) -> Text {
  var names = Names()
  names.give(1, "Zoë Blue")
  names.give(0, typed)
  names.by_page[0]
}

const family = "👨\u{200d}👩\u{200d}👧"

test "spaces at the ends are removed, and those inside are kept" {
  expect given(" Two-spot ") == "Two-spot" and given("\u{a0}Tan  cab\u{3000}\t") == "Tan  cab"
  expect given("   Marmalade2   ") == "Marmalade2"
}

test "a name has 1 to 10 characters, counted as they're seen" {
  character = each("W", "ë", "q\u{308}\u{323}", "🇳🇴", "👍🏽", "❤\u{fe0f}", "金", family)
  for count in [1, 10] {
    expect given(character.repeat(count)) == unicode.nfc(character).repeat(count)
  }

  expect given(character.repeat(11)) fails Objection.too_long
  expect given("Marmalade 2") fails Objection.too_long
}

test "an accented letter is the same, typed as one code point or two" {
  expect given(each("<b>Zo\u{eb}</b>", "<b>Zoe\u{308}</b>")) == "<b>Zo\u{eb}</b>"
}

test "what can't be seen isn't a name, and doesn't count toward one" {
  expect given(
    each("", "   ", "\u{200b}", " \u{200d} ", "\u{200b} \u{200b}", "\u{3164}")
  ) fails Objection.blank
  expect given("\u{200b} Marma\u{ad}lade2\u{202e}") == "Marmalade2"
}

test "another page's name is refused, however it's typed" {
  expect given(
    each("Zoë Blue", " zoë BLUE", "Zoe\u{308}  Blue", "Zoë\u{a0}Blue\u{200d}")
  ) fails Objection.taken("Zoë Blue")
  expect given("Zoe Blue") == "Zoe Blue" and given("ZoëBlue") == "ZoëBlue"
}

// Each tag that the game puts on a fish that isn't just a page's name, given this one to work
// with.
fn tags_of_the_game(name: Str, times: Int) -> List<Text> {
  standings = [Standing.unseen, :mistaken(name), :recounted(name, times)]
  [0, 1, 2].map(slot => "{letter(slot)}")
    + standings.map(standing => Resident { fish: 0, standing, pinches: [] }.label())
}

// The same to look at, but for its capitals and spacing.
fn disguised(text: Str, seed: Int) -> Text {
  unseen = ["", "", "", "\u{200b}", "\u{200d}", "\u{ad}", "\u{fe0f}", "\u{1}", "\u{7f}", "\u{9b}"]
  gaps = [" ", "  ", "\u{a0}", "\u{3000}", "\t", "\u{2800}", " \u{2800}"]
  var rng = random.new(seed), typed = ""
  for point in (" " + text + " ").chars {
    if point == ' ' {
      typed.add(gaps[rng.below(gaps.size)])
    } else {
      typed.push_char(if rng.below(2) == 0 { point.upper_ascii() } else { point.lower_ascii() })
    }

    typed.add(unseen[rng.below(unseen.size)])
  }

  typed
}

fn objection_to(typed: Str) -> Objection? {
  _ = given(typed) catch objection { return objection }
  none
}

test "no tag of the game's own can be a name, however it's typed" (pet: u8, times: u8, seed: u16) {
  for tag in tags_of_the_game(["i", pet_names[pet % 41][..]][pet % 2], 2 + times % 11) {
    expect objection_to(tag) is some(objection) and objection != :too_long
    expect objection_to(disguised(tag, seed)) == objection_to(tag)
  }
}

test "a name with two faults gets one reason" {
  expect given(each("not Marmalade", "not ×2")) fails Objection.negated
  expect given("Marmalade ×2") fails Objection.multiplied
}

test "what leaves no mark is refused as empty, however long it is" (spaces: u8, seed: u16) {
  expect given(disguised(" ".repeat(spaces % 12), seed)) fails Objection.blank
}

test "of the first few hundred characters, just the controls and spaces leave no mark" {
  for code in 0..0x250 {
    point = Char(u32(code))
    is_unseen = unicode.category(point) is :control | :space_separator | :format
    expect (code, objection_to("{point}") == Objection.blank) == (code, is_unseen)
  }
}

test "a name that only resembles a tag is accepted" {
  name = each("not", "Not-Miso", "Knot Miso", "never", "neverrose", "A B", "Ｂ", "В", "⠓\u{2800}⠊")
  expect given(name) == name
}

test "a blank tells a name from another page's, though not from a tag" {
  blank = each("\u{2800}", "\u{1}")
  expect given("Zoë Blue{blank}") == "Zoë Blue{blank}"
  expect given("B{blank}") fails Objection.letter
}

// A long s is an s to Unicode's rules for capitals.
test "any alphabet's capitals are ignored in another page's name, but only plain ones in a tag" {
  expect given("ZOË BLUE") fails Objection.taken("Zoë Blue")
  expect given("NEVER ROSE") fails Objection.never_rose
  expect given("never roſe") == "never roſe"
}

test "a page may change the capitals of its own name" {
  var names = Names()
  for typed in ["Miso", "MISO"] { names.give(0, typed) }
  expect names.by_page.values() == ["MISO"]
}

// A saved name is tidied again as it's read.
test "tidying a name again changes nothing" (picks: List<u8>, text: Text) {
  parts = [
    " ",
    "e",
    "\u{308}",
    "\u{200b}",
    "\u{200d}",
    "\u{fe0f}",
    "👩",
    "🇳",
    "\u{600}",
    "\u{1161}",
  ]
  for typed in [text, picks.map(pick => parts[pick % 10]).join("")] {
    expect tidy_name(tidy_name(typed)) == tidy_name(typed)
  }
}

// A plain model of the names, written from the rules in README.md. It's told only which pages there
// are.
data Model { names: Map<PageNumber, Text> = Map() }

fn Model.is_taken(self, name: Str) -> Bool {
  @names.any((_, other) => other.lower_ascii() == name.lower_ascii())
}

// A page that has gone loses its name, and a new one gets a pet name that no page has.
fn Model.follow(edit self, survey: Survey, place: Int) {
  pages = survey.notebook.visits.map(visit => visit.page)
    + survey.notebook.risers.filter_map(riser => riser.page)
  @names.retain((page, _) => pages.has(page))
  if pages.first_where(page => not @names.has(page)) is some(page) {
    name = survey.notebook.name_of(page)
    due = pet_name(survey.pond, place)
    expect pet_names.has(name) and not @is_taken(name) and (name == due or @is_taken(due))
    @names[page] = name
  }
}

// Most of these names are ones that a page has, or is due to get.
fn Model.rename_at_random(edit self, edit survey: Survey, edit rng: Rng) {
  if @names.is_empty() { return }
  page = @names.keys()[rng.below(@names.size)]
  pet = pet_name(survey.pond, rng.below(pet_names.size))
  name = [pet, pet.upper_ascii(), "Spot {rng.below(5)}", "", "Marmalade 2"][rng.below(5)]
  others = Model { names: @names.filter((other, _) => other != page) }
  is_allowed = 1 <= name.size <= 10 and not others.is_taken(name)
  survey.rename(page, " {name} ") catch _ {
    expect not is_allowed
    return
  }

  expect is_allowed
  @names[page] = name
}

test "names match a plain model through calls, corrections, Undo and saves" (
  site: Site,
  number: PondNumber,
  seed: u16,
) {
  set_time_limit(3m)
  var survey = Survey(Pond(site, number)), model = Model {}, rng = random.new(seed)
  while survey.move_on() and survey.stage == :feeding {
    while not survey.can_move_on() {
      slot = rng.below(survey.notebook.risers.size)
      page = survey.notebook.pages().get(rng.below(2 * survey.notebook.pages().size + 1))
      survey.call(slot, page else survey.notebook.new_page(slot))
      model.follow(survey, survey.notebook.new_page(slot))
      model.rename_at_random(edit survey, edit rng)
      expect survey.notebook.names.by_page == model.names
    }

    expect restored(survey) == survey
  }

  var earlier = List<Survey>(), corrections = 0
  for _ in 0..30 {
    before = copy survey
    place = rng.below(survey.notebook.visits.size)
    (from, to) =
      (survey.notebook.visits[place].page, model.names.keys()[rng.below(model.names.size)])
    choices = [Correction.join(from, to), :move(place, to), :move_to_new(place)]
    if choices.get(rng.below(5)) is some(correction) {
      survey.correct(correction) catch _ { continue }
      corrections += 1
      model.follow(survey, place)
    } else {
      model.rename_at_random(edit survey, edit rng)
      expect survey.notebook.visits == before.notebook.visits
      if model.names == before.notebook.names.by_page { continue }
    }

    expect survey.notebook.names.by_page == model.names and survey.times_corrected() == corrections
    earlier.push(before)
  }

  expect restored(survey) == survey
  for last in reverse earlier { expect survey.undo() and survey == last }
  expect not survey.undo()
}
