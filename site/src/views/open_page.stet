// One page of the notebook, opened to show every visit on it.
import widgets/dialog
import ../game
import ../rules/survey { Name }
import ../wording { pinches_text }
import ./notebook { Likeness }

pub view OpenPage(name: Name) {
  <dialog.Dialog class="open-page" aria-labelledby="open-title" on.close={game.close_page()}>
    <Visits name={name}/>
  </dialog.Dialog>
}

view Visits(name: Name) {
  <div class="leaves visits" role="group" aria-labelledby="open-title" tabindex="0" autofocus>
    <h2 id="open-title">"{game.name_text(name)}’s visits"</h2>
    <div class="pages">
      for visit, seen in game.survey.sightings key visit {
        if seen.name != name { continue }
        <div class="page">
          <Likeness fish={seen.fish}/>
          <b>{pinches_text([seen.pinch])}</b>
        </div>
      }
    </div>
  </div>
  <footer>
    <button on.click={game.close_page()}>"Close"</button>
  </footer>
}
