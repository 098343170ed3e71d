// The field in which a page is given a name of the player's own.
import browser
import ../game
import ../rules/names { Objection, longest_name }
import ../rules/notebook { PageNumber }
import ./presses { Dialog, Typing }

pub view RenameForm(page: PageNumber) {
  var typed = game.notebook.name_of(page)
  var objections: List<Objection> = []
  var typing = Typing()

  fn save() {
    game.rename(page, @typed) catch objection { @objections.push(objection) }
  }

  <Dialog class="rename" aria-labelledby="rename-heading" on.close={game.stop_renaming()}>
    <h2 id="rename-heading">"Rename {game.notebook.name_of(page)}"</h2>
    // Each refusal is a new element, so that it's announced even if it's the same as the last.
    <div id="objection" class="refusal" role="alert">
      if @objections.last() is some(objection) {
        <p key={@objections.size}>{reason(objection)}</p>
      }
    </div>
    <form on.submit={save()}>
      <input
        aria-label="Name"
        aria-describedby="objection"
        autocomplete="off"
        spellcheck="false"
        enterkeyhint="done"
        autofocus
        value={edit @typed}
        on.keydown={@typing.hear(event)}
        on.mount={element.select()}
      />
      <button type="button" on.click={game.stop_renaming()}>"Cancel"</button>
      <button class="primary">"Save"</button>
    </form>
  </Dialog>
}

fn reason(objection: Objection) -> Text {
  match objection {
    :blank => "A name needs at least 1 character."
    :letter => "A name can’t be A, B or C, which tag the fish that are up."
    :never_rose => "A name can’t be “never rose”, which tags a fish that stayed below."
    :negated => "A name can’t begin with the word “not”, which tags a mistaken fish."
    :multiplied => "A name can’t have a “×”, which tags a fish that has several pages."
    :too_long => "A name can’t have more than {longest_name} characters."
    :taken(name) => "Another page is already called {name}."
    :meaningless => panic("only a page that's in the notebook is offered for renaming")
  }
}
