// A page as the notebook shows it, with its fish and its name.
import unicode
import ../game
import ../rules/notebook { PageNumber }
import ../wording { letter }
import ./portrait { Portrait }

// A fish as this site's notebook draws it.
pub view Likeness(fish: Int) {
  <Portrait
    markings={game.survey.pond.fish[fish]}
    in_pencil={game.survey.pond.site.is_in_pencil()}
  />
}

pub view Sketch(fish: Int, page: PageNumber) {
  <Likeness fish={fish}/>
  <b class.long={is_long(page)}>{game.notebook.name_of(page)}</b>
  if game.notebook.risers.find_where(riser => riser.page == page) is some(slot) {
    <span class="letter">{letter(slot)}</span>
  }
}

// A page as it's listed once the feeding is over.
pub view PageSummary(page: PageNumber) {
  <Sketch fish={fish_shown(page)} page={page}/>
  <small>{game.notebook.visit_count(page).with_noun("visit", "visits")}</small>
}

pub fn fish_shown(page: PageNumber) -> Int {
  game.notebook.fish_on(page) else panic("a listed page has a visit")
}

// None of the game's own names is this long.
pub fn is_long(page: PageNumber) -> Bool { unicode.grapheme_count(game.notebook.name_of(page)) > 7 }
