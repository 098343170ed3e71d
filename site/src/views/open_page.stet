// One page of the notebook, opened to show every visit on it, and to be corrected.
import icons { Icon }
import ../game
import ../rules/corrections { Correction }
import ../rules/notebook { PageNumber }
import ../wording { pinches_text }
import ./presses { Dialog, OnceButton }
import ./sketch { Likeness, PageSummary }

// What the player is choosing another page for.
type Subject = whole_page | visit(place: Int)

pub view OpenPage(page: PageNumber) {
  var subject: Subject? = none

  fn go_back() {
    if @subject is none { game.close_page() } else { @subject = none }
  }

  <Dialog class="open-page" aria-labelledby="open-heading" on.close={go_back()}>
    if @subject is some(subject) {
      <Matching page={page} subject={subject} on.cancel={go_back()}/>
    } else {
      <Visits page={page} on.move={@subject = :visit(value)}/>
      <footer class="crowded">
        <button class="ghost" on.click={go_back()}>"Close"</button>
        <button aria-haspopup="dialog" on.click={game.start_renaming(page)}>"Rename"</button>
        <button on.click={@subject = :whole_page}>"Join with another page"</button>
      </footer>
    }
  </Dialog>
}

view Visits(page: PageNumber, on.move: Int) {
  <div class="leaves visits" role="group" aria-labelledby="open-heading" tabindex="-1" autofocus>
    <h2 id="open-heading">"{game.notebook.name_of(page)}’s visits"</h2>
    <div class="pages">
      for place, visit in game.notebook.visits key place {
        if visit.page != page { continue }
        pinch = pinches_text([visit.pinch])
        <div class="page">
          <Likeness fish={visit.fish}/>
          <b>{pinch}</b>
          <button aria-label="Move {pinch}" on.click={on.move(place)}>"Move"</button>
        </div>
      }
    </div>
  </div>
}

// The other pages scroll under the portrait that's being matched.
view Matching(page: PageNumber, subject: Subject, on.cancel) {
  // The pinch behind each refusal so far.
  var refusals: List<Int> = []
  live matched = match subject {
    :whole_page => game.notebook.visits.first_where(visit => visit.page == page)
    :visit(place) => game.notebook.visits.get(place)
  }

  fn attempt(correction: Correction) {
    game.correct(correction) catch refusal {
      :rose_together(pinch) = refusal else panic("each choice is one that the notebook has")
      @refusals.push(pinch)
    }
  }

  fn choose(other: PageNumber) {
    attempt(match subject {
      :whole_page => :join(page, other)
      :visit(place) => :move(place, other)
    })
  }

  visit = @matched else return

  <div class="pages matching" role="group" aria-labelledby="open-heading" tabindex="-1" autofocus>
    <Likeness fish={visit.fish}/>
    <div class="question">
      <h2 id="open-heading">
        match subject {
          :whole_page => "Join {game.notebook.name_of(page)} with which page?"
          :visit(_) => {
            "Move {game.notebook.name_of(page)}’s "
            <span>{pinches_text([visit.pinch])}</span>
            " to which page?"
          }
        }
      </h2>
      <div class="row">
        if subject is :visit(place) and game.notebook.visit_count(page) > 1 {
          <OnceButton on.press={attempt(:move_to_new(place))}>
            <Icon name={icons.plus}/>"New page"
          </OnceButton>
        }
        <button on.click={on.cancel()}>"Cancel"</button>
      </div>
    </div>
    // Each refusal is a new element, so that it's announced even if it's the same as the last.
    <div class="refusal" role="alert">
      if @refusals.last() is some(pinch) {
        <p key={@refusals.size}>
          "Two fish that rose together at {pinches_text([pinch])} can’t share a page."
        </p>
      }
    </div>
  </div>
  <div class="leaves choices">
    <div class="pages">
      for other in game.notebook.pages() key other {
        if other == page { continue }
        <OnceButton class="plain page" on.press={choose(other)}>
          <PageSummary page={other}/>
        </OnceButton>
      }
    </div>
  </div>
}
