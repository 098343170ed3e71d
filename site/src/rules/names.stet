// Which names a page can have, and the reason for each refusal.
import unicode
import ./notebook { PageNumber }

pub const longest_name = 10

// Why a name is refused. The notebook never offers a rename that's `meaningless`, but a damaged
// save may hold one.
pub type Objection =
  | blank
  | letter
  | never_rose
  | negated
  | multiplied
  | too_long
  | taken(Text)
  | meaningless

pub type Names { pub readonly by_page: Map<PageNumber, Text> = Map() }
  claim every _, name in @by_page { 1 <= unicode.grapheme_count(name) <= longest_name }
  // None passes for one of the game's own tags, or for nothing.
  claim every _, name in @by_page { misreading(name) is none }
  // No two pages have the same name, or two that would be taken for the same.
  claim every page, name in @by_page {
    every other, its_name in @by_page { page == other or gist(name) != gist(its_name) }
  }

pub fn Names.new() -> Names { Names {} }

// Gives a page what was typed as its name, or fails with the reason that it can't have it.
pub fn Names.give(edit self, page: PageNumber, typed: Str) {
  claim succeeds == can_have(old self, page, tidy_name(typed))
  claim if fails { identical(self, old self) } else { @by_page.get(page) == tidy_name(typed) }
  claim differ_only_at(self, old self, page)

  name = tidy_name(typed)

  // A name with several faults is refused for the first.
  if misreading(name) is some(objection) { fail objection }
  if unicode.grapheme_count(name) > longest_name { fail Objection.too_long }

  wanted = gist(name)
  for other, its_name in @by_page {
    if other != page and gist(its_name) == wanted { fail Objection.taken(its_name) }
  }

  @by_page[page] = name
}

pub spec fn can_have(names: Names, page: PageNumber, name: Str) -> Bool {
  1 <= unicode.grapheme_count(name) <= 10
    and misreading(name) is none
    and (every other, its_name in names.by_page { other == page or gist(its_name) != gist(name) })
}

pub spec fn differ_only_at(one: Names, other: Names, page: PageNumber) -> Bool {
  every number: PageNumber {
    number == page or one.by_page.get(number) == other.by_page.get(number)
  }
}

pub fn Names.keep_only(edit self, stays: pure fn(PageNumber) -> Bool) {
  claim every page: PageNumber {
    @by_page.get(page) == (if stays(page) { (old @by_page).get(page) } else { none })
  }

  @by_page.retain((page, _) => stays(page))
}

// What was typed, as it's kept and shown. The spaces at its ends go, and so does any character that
// can't be seen. An invisible part of one that can, such as the joiner in a family emoji, stays. An
// accented letter comes out the same however it was typed.
pub fn tidy_name(typed: Str) -> Text {
  var characters = List<Str>()
  for character in unicode.graphemes(typed) {
    if character.chars.any(is_visible) { characters.push(character) }
  }

  first = characters.find_where(has_ink) else return ""
  last = characters.find_last_where(has_ink) else first
  unicode.nfc(characters[first..=last].join(""))
}

fn has_ink(character: Str) -> Bool {
  character.chars.any(point => is_visible(point) and not point.is_space())
}

// Two names are the same if they have the same words, but for their capitals in any alphabet.
pub fn gist(name: Str) -> Text { unicode.name_key(words_in(name)) }

// What a player would mistake this name for: nothing, or one of the game's own tags. This differs
// from `gist` in two ways. It sees through blanks, which do tell one page's name from another's.
// And the tags are in plain letters, so it takes any other letter for a mere lookalike.
pub fn misreading(name: Str) -> Objection? {
  match words_in(without_blanks(name)).lower_ascii() {
    // A name with no characters has no words either, but the prover doesn't know that.
    words if words.is_empty() or unicode.grapheme_count(name) < 1 => Objection.blank
    "a" | "b" | "c" => Objection.letter
    "never rose" => Objection.never_rose
    words if words.starts_with("not ") => Objection.negated
    words if words.contains("×") => Objection.multiplied
    else => none
  }
}

// A Braille blank looks like a space, and a control character that isn't a space leaves no mark.
fn without_blanks(name: Str) -> Text {
  var marks = ""
  for point in name.chars {
    is_control = point is '\u{0}'..='\u{1f}' | '\u{7f}'..='\u{9f}'
    if point == '\u{2800}' {
      marks.push(' ')
    } else if point.is_space() or not is_control {
      marks.push_char(point)
    }
  }

  marks
}

// Every comparison starts here, from the words with nothing invisible and one space between each.
fn words_in(text: Str) -> Text { unicode.words(visible(text)).join(" ") }

fn visible(text: Str) -> Text {
  var kept = ""
  for point in text.chars {
    if is_visible(point) { kept.push_char(point) }
  }

  kept
}

fn is_visible(point: Char) -> Bool { not unicode.is_default_ignorable(point) }
