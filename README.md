# How Many Goldfish

A pond is too green to see into. Each pinch of flakes brings two or three goldfish up, and you say
whether each is new or one that you've met. After the last pinch you can correct your notebook, and
you guess how many live there, counting any that never rose. Then the water clears, and an album
shows the fish that you counted twice or merged, beside the estimate that perfect recognition would
have supported.

    stet run --watch    # serves it at http://127.0.0.1:8080
    stet release        # writes the site to site/dist, to be served at the top of a site

It's written in Stet, whose pages are experimental, and it has only been tried in Chromium. Running
it needs Node 22.15 or later, and the page tests need Chromium.

## Playing

- Touch open water, or press **T**, to throw a pinch.
- For the fish in the light, choose **New fish** (**N**) or its page in the notebook. To change a
  call before the next pinch, pick the fish or its letter (**A**, **B** or **C**).
- A click or a tap anywhere on a fish that's up, or on its tag, picks it, and never throws a pinch.
  Where two overlap, the one on top wins. One in the water among the fish picks the nearest.
- A double click makes one call, and on the water it does just what one click does. At the first
  pinch, where every fish must be new, every click on **New fish** counts.
- A held key acts once. In a text field it repeats as usual, but only if it was pressed there.
- If the browser's graphics restart, every picture comes back by itself.
- Any visible feature may be what tells two fish apart. Two may have the same patches and fins, and
  differ only in color, body or eyes.
- The courtyard's fish are easy to tell apart. The garden has siblings. The millpond has near twins,
  and its notebook is in pencil, which hides the coats. Two sketches there may look the same, so you
  have to remember their colors.
- A fish is counted once for each page that shows it. A fish that went by several names gets a card
  in the album. With two pages or more, that says "counted twice" or "counted 3 times", and its tag
  has the same number, as in "Noodle ×2". Otherwise it says "mistaken for another", and its tag is
  its own page's name, or "not Biscuit" if it has none. Once the water clears, such a fish's tag is
  red either way.
- A game earns a star each for no mix-ups, a plausible guess and an exact one. The browser remembers
  your best at each site. A replay of a pond that you've finished earns stars too.
- A tab keeps its game across a reload, and across a visit to another pond's link, until you choose
  **Leave** or **Another pond**. From the first pinch, the address names the pond. A guess isn't kept
  until it's made. If the browser won't save the game, the page says so.
- A game ends with its tab, and closing the tab doesn't ask first.
- **Challenge a friend** copies a link to the same pond, with the same visits.
- A link is damaged if it gives a site that isn't one of the three, or a pond that isn't a whole
  number from 1 to 9999, even an empty one. It still opens a pond, and a notice says for twelve
  seconds that this may not be the one that you were sent. There's no notice if the address just
  leaves out the site or the pond, or if the damage leaves another good number, as when 165 is cut
  to 16. So check the site and the number in the title before you compare scores.

Every fish is equally likely to rise. The comparison estimate is the population that makes the
visits likeliest, as in a capture and recapture survey, and a tie goes to the smaller one. A guess is
plausible if it makes them at least half as likely, or is right. Guesses and estimates stop at 99.

## Correcting the notebook

From the end of the last pinch until the water clears, you can open any page. It has a portrait of
the fish that really rose at each of its visits, in pencil at the millpond.

- **Join with another page** puts both pages' visits on one, which keeps the name of whichever had
  the earlier first visit.
- **Move**, under a visit, puts it on another page. Or choose **New page**, unless the visit is
  already alone. That page gets the name that the visit would have had if you'd called it new, or
  another if a page has that one. A name is free again once its page has gone.
- While you choose the other page, the portrait that you're matching stays at the top. **Cancel** or
  **Escape** goes back to the open page, and **Close** or **Escape** from there to the guess.
- Two fish that rose together can't share a page. Such a correction changes nothing, and names the
  earliest pinch that's in the way. Any other is accepted, right or wrong, and takes you back to the
  guess, where what you've typed is still there.
- Visits are ordered by pinch and then by letter. A page shows its earliest visit, and the pages are
  in that order. Unless it's joined or renamed, a page keeps its name while it has a visit.
- **Undo** takes back the latest correction or rename, as far back as the notebook that you had when
  the feeding ended. There's no redo. Corrections, and what Undo can take back, are kept with your
  calls. An open page isn't.
- A double click or a held key does what one press does, on **Undo** too.
- The verdict and the stars go by the corrected notebook. If any correction hasn't been undone, even
  one that a later one reversed, the album begins with its number of cards before and after, and
  doesn't say that you knew every fish.

## Naming a page

Every page begins with a name from the game, and you can give it one of your own.

- During a feeding, **Rename** (**R**) renames the page that the fish in the light was given, new or
  old, so that fish has to have been called. At the guess, an open page has **Rename** too, and
  stays open afterward. Nothing is renamed once the water clears.
- The field begins with the page's name. **Enter** or **Save** takes what you've typed. **Escape**,
  **Cancel** or a click outside drops it. Saving a name unchanged is the same as canceling.
- Spaces at the ends are removed, and what's left has to be 1 to 10 characters, counted as you see
  them. So "ë" is one however it's typed, and so is a flag or a family emoji. An invisible one
  doesn't count. A name that's refused changes nothing, and a line says why.
- A name can't pass for one of the game's own tags. So it can't be A, B, C or "never rose", begin
  with "not" and a space, or have a "×". Capitals, extra spaces and invisible characters make no
  difference to that, and a Braille blank is taken for a space. A name of nothing but Braille blanks,
  control characters and spaces is refused as empty.
- A game that was saved with such a name still opens, with all its calls, corrections and other
  names. That page is named "Fish 1", or the next number that the save doesn't use.
- No two pages have the same name, so one that another page has is refused. Capitals, extra spaces
  and invisible characters don't make it a different name. You may take any of the game's names
  that no page has now. A new page that would have begun with it then gets another, and keeps that.
- The page goes by your name everywhere. It's kept with your calls, and isn't in a friend's link.
- Joins and moves treat it like any name. When a page goes, by a join, a move or a changed call, your
  name goes with it.
- **Undo** takes back a rename that was made at the guess, in its turn among the corrections. But a
  rename isn't counted as a correction, at the guess or in the album.
- In the notebook, a long name runs on to another line. In the water, it's narrowed to fit its tag.

## Limits

- Other lookalikes are accepted as names, such as "Miso x2" with a plain x, a Cyrillic "В", or
  another page's name with a Braille blank or a control character added.
- A few different emoji are taken for the same name, such as the flags of Scotland and Wales.
- A link whose `&` has become `&amp;` loses its pond with no notice.
- In more than half of the millponds, two fish that rise differ only in their coats.
- High contrast isn't supported, and the shortcuts need Latin letters.
- A large line-up's tags are too small to read on a small phone.

## The rules that it keeps

The proofs are about the game's rules. What the page shows, what its buttons do, and that a reload
brings back the same game are only tested.

| Rule | Proved | Only tested |
|-|-|-|
| A fish keeps its markings for the whole pond. | No move changes the pond. A save names its pond, and opens that pond if it can be read at all. | The water, the notebook and the album paint the right fish, with every feature. A reload restores the same calls and guess. A save that can't be read is a fresh start. |
| Each pinch brings up two or three fish, and none of them twice. | It holds for every pond. The fish that you're asked about are that pinch's, and just those are sent to the surface, in that order. | The page keeps the water in step with the game, and gives each fish its own letter. No fish is seen diving and rising at once. They stay in view, and clear of each other and the lilies. |
| Any two fish differ in a feature visible from above. | Any two in a pond differ in at least one of ten features. | Each feature can be read from the pixels, and so can all but the coat in pencil. Changing one changes a good part of the fish, and the colors are far apart. The welcome names every feature, and the pond is at least 200 pixels a side in windows down to 320 by 180. |
| A click on a fish or its tag picks that fish, and never throws a pinch. | | Points all over any fish, from when it first shows. The ends of tags of several widths, and taps on a phone all through a turn. The one on top wins, and open water still throws. |
| A held key does what one press does, and so does a double click on the water. | | From the welcome to the last pinch, they leave the same words, fields and focus. A key that's already held doesn't type in a field as it opens. |
| Every picture outlasts a restart of the browser's graphics. | | A script restarts Chromium's, and compares every canvas before and after, on six screens. |
| The title never lies over a fish or its tag. | | It has a strip of its own, off the water. In 48 windows from 320 by 180 up, it's in sight at the top of the page, and clear of the fish at the surface and in the line-up. |
| The notebook has what rose, under the names that you gave. | However you play, it has just the fish of each finished pinch, in order. Ending a feeding writes down your names for them, and changes no earlier sighting. Two fish that are up together never share a name, a new fish gets an unused one, and every name has one page. | The buttons and keys make the calls that they say, one for each press. |
| Whatever you correct, every visit is on one page, and no page has two from one pinch. | It holds after any corrections and Undos. Corrections are accepted only at the guess. There, one is refused only if it would break this rule. It changes the pages of just the visits that it's about, and never the fish or what rose. A join keeps the earlier page's name, and a new page gets one that's free. Each page shows its earliest visit, and they're in that order. A refusal changes nothing. | A free name is always found. A refusal names the earliest pinch, in a live region for screen readers. The buttons make the corrections that they say, once for a click, a double click, a tap or a held key. An open page shows the right fish, no smaller than the notebook's, in 48 windows. |
| No two pages have the same name, and each has 1 to 10 characters. | It holds after any calls, corrections, renames and Undos, and for any save. A page that's still there keeps its name through every call and correction, and no name outlasts its page. Until the water clears, a name is refused only for its length, or because the game takes it for another page's, for a tag or for nothing. | Removing the spaces, counting characters as you see them, and telling when two names are the same. Which of the game's names a new page gets, and that one is always free. A refusal gives its reason, in a live region for screen readers. |
| A page's name is never one of the game's own tags. | No page has a name that the game takes for a tag or for nothing, after any calls, corrections, renames and Undos, and for any save. | Telling which names those are: each kind of tag that the game writes is refused, however it's typed, and near misses are accepted. A save with such names loses just those, at each step of Undo. |
| A rename changes no call, visit, count, estimate or star. | It changes just that page's name, and isn't counted as a correction. At the guess, it also adds a step for Undo. A refusal changes nothing, and an unchanged name leaves nothing to undo. | **Rename** is about the right page, by touch, mouse and keyboard. The name shows everywhere, is saved, and isn't in a link. A long one is whole and clear of its neighbors, from 320 pixels wide. |
| Undo gives back exactly the notebook that you had. | Each correction, and each rename at the guess, keeps the notebook as it was, with its names. Undo puts back the latest that's kept, until the water clears. | A save restores the corrections, the renames and what Undo can take back. The album's numbers of cards before and after. |
| A correction gives no hint of whether it's right. | Whether it's accepted, and which page its visits go to, don't depend on who the fish are. | Two ponds with different fish show the same words, given the same calls and corrections. |
| The album shows each mix-up, and invents none. | Going by the corrected notebook, it has one card for each fish that got several names, one for each name that went to several fish, and no others. A merge's clues tell each of its fish from the others. The list of every fish has each one once, with just its own pinches. It marks just those that never rose, and gives no fish the name of another's page, except to say that it isn't that fish. | The page shows that album, with the right words, pinches and pictures. |
| No fish is said to be counted more or fewer times than it has pages. | The number behind each tag, in the water and in the list of every fish, is the fish's number of pages. A fish with two pages has a card. | The wording of the tags, and the number and wording in each card's heading. |
| The comparison estimate uses only the sightings. | It depends only on how many different fish rose, and how many came to each pinch. Your calls and corrections can't change it. | The page shows that estimate, and its chart. |
| The comparison estimate is never below the number of distinct fish seen. | It holds for any sightings. | It and its plausible range match exact arithmetic, for every count that a game can reach. The range holds the truth about three times in four. |
| A star is given for just what it says. | Each star is given just when it's earned: for an album with no cards, for a guess that's in the plausible range or right, and for an exact guess. Recording a game never lowers a best, or changes another site's. | Working out the plausible range. The page awards the stars and remembers them. |
| A link or a saved game always means the same pond. | | All 29,997 ponds match a fingerprint, and links and saves in the first version's form still open them. A link that's cut short or has junk added opens what it gives, or shows the notice, in a live region for screen readers. |
| A tab doesn't lose a game unless you leave it. | | Random trips through links, Back, Forward and reloads find each notebook as it was. Every move is either saved or warned about. |

The proofs don't rule out a crash or a hang. For instance, stocking a pond draws fish until they
differ enough, and it isn't proved that this ends, but a test stocks every pond. game.stet's two
`tested claim`s, which keep the water in step with the game, are checked after each event in the
page tests, and not as you play.

The pixel tests use `eyesight.tests`, which reads a fish's ten features from a canvas at places that
were chosen by hand, so a change to a fish's shape or colors may need a change there. They sample
the 23,328 possible fish: in portraits, every pair of looks comes up at least once.

**Don't update the fingerprints** in rules/pond.tests to get past a failure, since old links would
then lead to other ponds. Draw ponds only with random's `stream`, `below` and `float`, which Stet
promises to keep the same from one release to the next.

## The code

Everything is in site/, but for one script in test/. In src/, rules/ has the game, with no vars or
views, and art/ has the shapes, the motion and the painting. game.stet holds the state, and views/
shows it. In the rules, a page's `Name` is a number that a rename doesn't change, and the name that
the player sees is its *title*.

    stet prove --thorough
    stet test --thorough --scripts

The page uses Stet's look, icons, dialog, toasts and shortcuts. It leaves out extra/data_table, since
the notebook and the album are galleries of pictures with no columns to sort, and widgets/tabs, so
that the album and the estimate can be read together. It also leaves out extra/undo, which forgets
its oldest steps, and doesn't give them out to be saved.
