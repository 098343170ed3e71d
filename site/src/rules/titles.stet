// A page's title is the name that the player sees on it. It begins as one of the game's pet names.
import unicode
import ../names { pet_name, pet_names }
import ./pond { Pond }
import ./survey { PageNumber }

pub const longest_title = 10

// Why a title is refused. The notebook never offers a rename that's `meaningless`, but a damaged
// save may hold one.
pub type Objection =
  | blank
  | letter
  | never_rose
  | negated
  | multiplied
  | too_long
  | taken(Text)
  | meaningless

pub type Titles { pub readonly by_page: Map<PageNumber, Text> = Map() }
  claim every _, title in @by_page { 1 <= unicode.grapheme_count(title) <= longest_title }
  // None passes for one of the game's own tags, or for nothing.
  claim every _, title in @by_page { misreading(title) is none }
  // No two pages have the same title, or two that would be taken for the same.
  claim every page, title in @by_page {
    every other, its_title in @by_page { page == other or gist(title) != gist(its_title) }
  }

pub fn Titles.new() -> Titles { Titles {} }

// Gives a page what was typed as its title, or fails with the reason that it can't have it.
pub fn Titles.give(edit self, page: PageNumber, typed: Str) {
  claim succeeds == can_have(old self, page, tidy_title(typed))
  claim if fails { identical(self, old self) } else { @by_page.get(page) == tidy_title(typed) }
  claim differ_only_at(self, old self, page)

  title = tidy_title(typed)
  length = unicode.grapheme_count(title)
  if length < 1 { fail Objection.blank }
  if misreading(title) is some(objection) { fail objection }
  if length > longest_title { fail Objection.too_long }

  wanted = gist(title)
  for other, its_title in @by_page {
    if other != page and gist(its_title) == wanted { fail Objection.taken(its_title) }
  }

  @by_page[page] = title
}

pub spec fn can_have(titles: Titles, page: PageNumber, title: Str) -> Bool {
  1 <= unicode.grapheme_count(title) <= 10
    and misreading(title) is none
    and (every other, its_title in titles.by_page {
      other == page or gist(its_title) != gist(title)
    })
}

pub spec fn differ_only_at(one: Titles, other: Titles, page: PageNumber) -> Bool {
  every number: PageNumber {
    number == page or one.by_page.get(number) == other.by_page.get(number)
  }
}

// Titles a new page as if this visit had been called new, or else by the page's own number. If the
// player has taken those, it works back from the last pet name, which no later visit is due to get.
pub fn Titles.begin(edit self, pond: Pond, page: PageNumber, place: Int) {
  claim @by_page.has(page) and differ_only_at(self, old self, page)

  for choice in [place, page] + List.filled_by(pet_names.size, pet => Int(pet)).reversed() {
    @give(page, pet_name(pond, choice)) catch _ { continue }
    return
  }

  panic("there are more pet names than pages")
}

pub fn Titles.keep_only(edit self, stays: pure fn(PageNumber) -> Bool) {
  claim every page: PageNumber {
    @by_page.get(page) == (if stays(page) { (old @by_page).get(page) } else { none })
  }

  @by_page.retain((page, _) => stays(page))
}

// Takes the saved titles all at once, since two pages may have swapped theirs. If any is refused,
// the save is damaged, and none is taken.
pub fn Titles.restore(edit self, saved: Map<PageNumber, Text>) {
  claim every page: PageNumber { @by_page.has(page) == (old @by_page).has(page) }

  var restored = Titles()
  for page, title in @by_page {
    restored.give(page, saved.get(page) else title) catch _ { return }
  }

  self = restored
}

// An older save may have titles that would now be misread. Each gets a stand-in that's neither a
// pet name nor one of the saved titles, so it can't be in the way of any other page's.
pub fn stand_ins_for(saved: [Text]) -> Map<Text, Text> {
  taken = Set.of(saved.map(title => gist(title)))
  var stand_ins = Map<Text, Text>(), number = 0
  for title in saved {
    // An empty title was never allowed, so that's damage.
    if title.is_empty() or misreading(title) is none or stand_ins.has(title) { continue }
    number += 1
    while taken.has(gist("Fish {number}")) { number += 1 }
    stand_ins[title] = "Fish {number}"
  }

  stand_ins
}

// What was typed, without the spaces at its ends or any character that can't be seen. An accented
// letter comes out the same however it was typed.
pub fn tidy_title(typed: Str) -> Text {
  var characters = List<Str>()
  for character in unicode.graphemes(typed) {
    if not visible(character).is_empty() { characters.push(character) }
  }

  first = characters.find_where(has_ink) else return ""
  last = characters.find_last_where(has_ink) else first
  unicode.nfc(characters[first..=last].join(""))
}

fn has_ink(character: Str) -> Bool { not unicode.trim(visible(character)).is_empty() }

// What a player would take this title for, if not a name: nothing, or one of the game's own tags.
pub fn misreading(title: Str) -> Objection? {
  match as_read(title) {
    "" => Objection.blank
    "a" | "b" | "c" => Objection.letter
    "never rose" => Objection.never_rose
    words if words.starts_with("not ") => Objection.negated
    words if words.contains("×") => Objection.multiplied
    else => none
  }
}

// A title's words, in lower case. A Braille blank looks like a space, and a control character that
// isn't a space leaves no mark.
fn as_read(title: Str) -> Text {
  var marks = ""
  for point in visible(title).replace("\u{2800}", " ").chars {
    is_control = point is '\u{0}'..='\u{1f}' | '\u{7f}'..='\u{9f}'
    if point.is_space() or not is_control { marks.push_char(point) }
  }

  unicode.words(marks).join(" ").lower_ascii()
}

// What's left of a title once its capitals, its extra spaces and whatever is invisible are ignored.
pub fn gist(title: Str) -> Text { unicode.name_key(unicode.words(visible(title)).join(" ")) }

fn visible(text: Str) -> Text {
  var kept = ""
  for point in text.chars {
    if not unicode.is_default_ignorable(point) { kept.push_char(point) }
  }

  kept
}
