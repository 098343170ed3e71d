// What the notebook shows once the water has cleared.
import browser
import icons { Icon }
import widgets/toasts
import ../game
import ../opening { address_of }
import ../rules/stars { Star }
import ./estimates { Evidence, Figures }
import ./mix_ups { EveryFish, MixUps }

pub view Verdict(guess: Int) {
  live population = game.survey.pond.fish.size
  live hidden = game.residents.count(resident => resident.standing == :unseen)

  <div class="leaves verdict" role="region" aria-labelledby="outcome" tabindex="0" autofocus>
    <header id="outcome">
      <h2>"There were {@population} goldfish."</h2>
      <p>"{how_close(guess, @population)} {who_hid(@hidden)}"</p>
    </header>
    <Figures guess={guess}/>
    <Stars earned={game.stars_for(guess)}/>
    <MixUps/>
    <Evidence guess={guess}/>
    <EveryFish/>
  </div>
  <footer>
    <button on.click={await share()}><Icon name={icons.link}/>"Challenge a friend"</button>
    <button class="primary" on.click={game.leave_for(game.survey.pond.site)}>"Another pond"</button>
  </footer>
}

view Stars(earned: List<Star>) {
  <ul class="stars" aria-label="Stars">
    for star in Star.all {
      <li class.earned={earned.has(star)}>
        <Icon name={icons.star}/>
        if not earned.has(star) { <span class="sr-only">"Missed: "</span> }
        {star.label}
      </li>
    }
  </ul>
}

// The link leads to the same fish, and the same visits.
fn share() {
  link = "{window.location.origin}{address_of(game.survey.pond)}"
  if await Clipboard.write(link) {
    toasts.show("Copied a link to this very pond.", kind: :success)
  } else {
    toasts.show("Send them this link: {link}", duration: 0s)
  }
}

fn how_close(guess: Int, population: Int) -> Text {
  if guess == population { return "You said {guess}, which is exactly right!" }
  direction = if guess < population { "few" } else { "many" }
  "You said {guess}, which is {(guess - population).abs()} too {direction}."
}

fn who_hid(hidden: Int) -> Text {
  match hidden {
    0 => "Every one of them came up."
    1 => "One never rose."
    else => "{hidden} of them never rose."
  }
}
