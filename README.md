# How Many Goldfish

A pond is too green to see into. Each pinch of flakes brings two or three goldfish up, and you say
whether each is new or one that you've met. After the last pinch you guess how many live there,
counting any that never rose. Then the water clears, and an album shows the fish that you counted
twice or merged, beside the estimate that perfect recognition would have supported.

    stet run --watch    # serves it at http://127.0.0.1:8080
    stet release        # writes the site to site/dist, to be served at the top of a site

It's written in Stet, whose pages are experimental, and it has only been tried in Chromium. Running
it needs Node 22.15 or later, and the page tests need Chromium.

## Playing

- Touch the water, or press **T**, to throw a pinch.
- For the fish in the light, choose **New fish** (**N**) or its page in the notebook. To change a
  call before the next pinch, pick the fish or its letter (**A**, **B** or **C**).
- The courtyard's fish are easy to tell apart. The garden has siblings. The millpond has near twins,
  and its notebook is in pencil, so you have to remember their colors.
- A game earns a star each for no mix-ups, a plausible guess and an exact one. The browser remembers
  your best at each site, and a tab keeps its game across a reload.
- **Challenge a friend** copies a link to the same pond, with the same visits.

Every fish is equally likely to rise. The comparison estimate is the population that makes the
visits likeliest, as in a capture and recapture survey, and a tie goes to the smaller one. A guess is
plausible if it makes them at least half as likely, or is right. Guesses and estimates stop at 99.

## The rules that it keeps

| Rule | Proved | Only tested |
|-|-|-|
| A fish keeps its markings for the whole pond. | No move changes the pond. | The water, the notebook and the album show the right fish, with its patches on the right sides. A reload restores the same game. |
| Each pinch brings up two or three fish, and none of them twice. | It holds for every pond, and the fish at the surface are that pinch's. | They stay in view, and clear of each other. |
| Any two fish differ in a feature visible from above. | Any two in a pond differ in at least one of ten features. | Changing any one feature changes a good part of the fish's shapes or colors. |
| The record is what you said. | Two fish that are up together never share a name. Ending a feeding writes down just those fish, under your names for them, and changes no earlier sighting. | The buttons and keys make the calls that they say. |
| The album shows each mix-up, and invents none. | The searches find exactly the fish that got several names, and the names that went to several fish. | The album's words, pinches and pictures. |
| The comparison estimate is never below the number of distinct fish seen. | It holds for any sightings. | It's the likeliest population, by comparison with a slow model. Its plausible range holds the truth about three times in four. |

The estimate uses only the sightings because it's given nothing else: `rules/estimate.stet` imports
nothing, and `Album` is made from a list of sightings. That your own calls don't affect it is tested.

The proofs are about calls that return. Stocking a pond draws fish until they differ enough, and
it's only tested that this ends.

## The code

Everything is in site/. In src/, rules/ has the game, with no vars or views, and art/ has the shapes,
the motion and the painting. game.stet holds the state, and views/ shows it.

    stet prove --thorough
    stet test --thorough --scripts

The page uses Stet's look, icons, dialog, toasts and shortcuts. It leaves out extra/data_table, since
the notebook and the album are galleries of pictures with no columns to sort, and widgets/tabs, so
that the album and the estimate can be read together.
