// The album: where the player went wrong, and then every fish in the pond.
import ../game
import ../rules/album { Album, Merge, Split }
import ../rules/markings { Feature, Markings, clues_among }
import ../rules/notebook { PageNumber }
import ../wording { listed, pinches_text }
import ./portrait { Portrait }

pub view MixUps() {
  <section class="album">
    <h3>"Album"</h3>
    if game.survey.times_corrected() > 0 {
      before = Album(game.survey.as_called().visits)
      <p>"Mix-ups before your corrections: {cards(before)}. After: {cards(game.album)}."</p>
    } else if cards(game.album) == 0 {
      <p>"No mix-ups. You knew every fish, every time."</p>
    }
    for split in game.album.splits { <SplitFish split={split}/> }
    for merge in game.album.merges { <Merged merge={merge}/> }
  </section>
}

fn cards(album: Album) -> Int { album.splits.size + album.merges.size }

view SplitFish(split: Split) {
  <article class="mix-up split-fish">
    <hgroup>
      <h4>"One fish, {what_befell(game.notebook.times_counted(split.fish))}"</h4>
      <p>"It went by {listed(split.pages.map(page => game.notebook.name_of(page)))}."</p>
    </hgroup>
    <div class="snapshots">
      for page in split.pages {
        <Snapshot fish={split.fish} page={page} caption={game.notebook.name_of(page)}/>
      }
    </div>
  </article>
}

fn what_befell(times_counted: Int) -> Text {
  match times_counted {
    0 | 1 => "mistaken for another"
    2 => "counted twice"
    else => "counted {times_counted} times"
  }
}

view Merged(merge: Merge) {
  live clues = clues_among(merge.fish.map(fish => game.survey.pond.fish[fish]))
  live count = if merge.fish.size == 2 { "Two" } else { "{merge.fish.size}" }

  <article class="mix-up merged-fish">
    <hgroup>
      <h4>"{@count} fish, merged as {game.notebook.name_of(merge.page)}"</h4>
      <p>"Look at the {listed(@clues.map(feature => "{feature.label}"))}."</p>
    </hgroup>
    <div class="snapshots">
      for fish in merge.fish {
        <Snapshot
          fish={fish}
          page={merge.page}
          caption={looks(game.survey.pond.fish[fish], @clues)}
        />
      }
    </div>
  </article>
}

// A fish, with the pinches at which it was given this page.
view Snapshot(fish: Int, page: PageNumber, caption: Str) {
  live visits = game.notebook.visits.filter(visit => visit.fish == fish and visit.page == page)

  <figure>
    <Portrait markings={game.survey.pond.fish[fish]}/>
    <figcaption>
      <b>{caption}</b>
      <small>{pinches_text(@visits.map(visit => visit.pinch))}</small>
    </figcaption>
  </figure>
}

fn looks(fish: Markings, features: [Feature]) -> Text {
  features.map(feature => "{fish.look(feature)} {feature.label}").join(", ")
}

pub view EveryFish() {
  <section class="everyone">
    <h3>"Every fish"</h3>
    <div class="pages">
      for resident in game.residents {
        <div class="page">
          <Portrait markings={game.survey.pond.fish[resident.fish]}/>
          <b>{resident.label()}</b>
          if not resident.pinches.is_empty() { <small>{pinches_text(resident.pinches)}</small> }
        </div>
      }
    </div>
  </section>
}
