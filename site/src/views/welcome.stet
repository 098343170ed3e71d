// What the notebook shows before the first pinch: how to play, and where.
import icons { Icon }
import ../game
import ../rules/markings { Markings }
import ../rules/pond { Site }
import ../rules/stars { Star }
import ./portrait { Portrait }
import ./presses { OnceButton }

table blurb(site: Site) -> Str {
  :courtyard => "A few fish, easy to tell apart."
  :garden    => "More fish, and some are siblings."
  :mill      => "Near twins, and only a pencil. You’ll have to remember their colors."
}

// These two show how alike a site's fish can be. They don't come from any pond.
fn examples(site: Site) -> (Markings, Markings) {
  sibling = Markings { coat: :scarlet, head: :white, left: :black, tail: :veil, fins: :long }
  twin = Markings { right: :black, rump: :white, tail: :fan, build: :round, eyes: :bulging }
  match site {
    :courtyard => (
      Markings { rump: :white, tips: :white, tail: :fan, build: :round },
      Markings { coat: :lemon, head: :black, fins: :long },
    )
    :garden => (sibling, Markings { ..sibling, left: :white, tips: :white })
    :mill => (twin, Markings { ..twin, head: :white })
  }
}

pub view Welcome() {
  <div class="leaves welcome">
    <h2>"The water’s too green to count them."</h2>
    <ol>
      <li><b>"Throw a pinch of flakes."</b>" Two or three goldfish will rise out of the murk."</li>
      <li>
        <b>"Say who’s new and who’s back."</b>
        " Any two differ in color, patches, fins, tail, body or eyes."
      </li>
      <li>
        <b>"Guess how many live here,"</b>" counting any that never rose. Then the pond clears."
      </li>
    </ol>
    <div class="sites" role="group" aria-label="Where to count">
      for site in Site.all { <SiteButton site={site}/> }
    </div>
  </div>
  <footer>
    // This is where "Another pond" was, so a double click on that shouldn't start the game.
    <OnceButton class="primary" on.press={game.move_on()}>"Throw the first pinch"</OnceButton>
  </footer>
}

view SiteButton(site: Site) {
  live is_here = site == game.survey.pond.site
  live best = game.bests.value.at(site)

  <button
    class="plain site"
    aria-pressed={@is_here}
    on.click={if not @is_here { game.leave_for(site) }}
  >
    <span class="pair" aria-hidden="true">
      <Portrait markings={examples(site).0} in_pencil={site.is_in_pencil()}/>
      <Portrait markings={examples(site).1} in_pencil={site.is_in_pencil()}/>
    </span>
    <span>
      <b>{site.title}</b>
      if @best > 0 {
        <span class="best" role="img" aria-label="Your best is {@best.with_noun("star", "stars")}">
          for place in 0..Star.all.size {
            <span class.earned={place < @best}><Icon name={icons.star}/></span>
          }
        </span>
      }
      <small>"{site.pinches} pinches. {blurb(site)}"</small>
    </span>
  </button>
}
