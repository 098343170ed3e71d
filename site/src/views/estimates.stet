// Sets the player's guess beside what the visits supported, and beside the truth.
import ../game
import ../rules/album { true_feedings }
import ../rules/estimate { Estimate, ceiling, support }

pub view Figures(guess: Int) {
  <dl class="figures">
    <div class="yours"><dt>"Your estimate"</dt><dd>"{guess}"</dd></div>
    <div class="perfect">
      <dt>"With perfect recognition"</dt><dd>{capped(game.album.perfect.best)}</dd>
    </div>
    <div class="truth"><dt>"Really there"</dt><dd>"{game.survey.pond.fish.size}"</dd></div>
  </dl>
}

pub view Evidence(guess: Int) {
  <section class="evidence">
    <h3>"What the visits supported"</h3>
    <p>{explanation(game.album.perfect)}</p>
    <SupportChart guess={guess} perfect={game.album.perfect}/>
    if not (game.album.perfect.low <= game.survey.pond.fish.size <= game.album.perfect.high) {
      <p>"So these visits were misleading, as they are in about one pond in four."</p>
    }
    if game.album.by_notebook != game.album.perfect {
      <p>
        "Your notebook had {game.album.by_notebook.seen} fish, from which the same method gives "
        "{capped(game.album.by_notebook.best)}."
      </p>
    }
  </section>
}

fn explanation(perfect: Estimate) -> Text {
  range = if perfect.low == perfect.high {
    "and less than half as likely in any other"
  } else {
    "and anything from {perfect.low} to {capped(perfect.high)} is plausible"
  }

  "{perfect.seen} different fish made those {game.notebook.visits.size} visits. That’s likeliest "
    + "in a pond of {capped(perfect.best)}, {range}."
}

// The search for an estimate stops at the ceiling, so the real answer may be higher.
fn capped(population: Int) -> Text {
  if population < ceiling { "{population}" } else { "{ceiling}+" }
}

// A bar for each population, as tall as the visits are likely in a pond of that size.
view SupportChart(guess: Int, perfect: Estimate) {
  live truth = game.survey.pond.fish.size
  live feedings = true_feedings(game.notebook.visits)
  live first = max(min(guess, perfect.seen) - 1, 1)
  live last = max(max(guess, @truth) + 1, perfect.high + 4)
  live label_step = if @last - @first < 18 { 1 } else if @last - @first < 50 { 5 } else { 10 }

  <div class="chart" role="img" aria-label="How likely the visits are for each size of pond">
    for population in @first..=@last {
      height = 100.0 * support(@feedings, perfect.best, population)
      <div
        class="column"
        class.plausible={perfect.low <= population <= perfect.high}
        data-population="{population}"
      >
        if population == guess { <span class="pin yours">"you"</span> }
        <i style.height="{height.round()}%"></i>
        if population % @label_step == 0 { <span class="tick">"{population}"</span> }
        if population == @truth { <span class="pin truth">"truth"</span> }
      </div>
    }
  </div>
}
