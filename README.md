# How Many Goldfish

This is a browser game about counting fish that you can't see all at once. The pond is too green to
see into, but each pinch of flakes brings two or three goldfish up. You say whether each is new or
one that you've met, and at the end you guess how many live there. Then the water clears, and an
album shows your mix-ups, beside the estimate that perfect recognition would have supported.

## Running it

The game is written in Stet, and needs Node 22.15 or later. Stet's pages are experimental, and this
one has only been tried in Chromium.

    stet run --watch    # serves it at http://127.0.0.1:8080
    stet release        # writes the site to site/dist, to be served at the top of a site

## Playing a pond

1. Choose a site. The courtyard's fish are the easiest to tell apart.
2. Press **T**, or click open water, to throw a pinch. The fish that rise are tagged A, B and C.
3. Call the fish that's in the light. Press **N** or **New fish** if it's new, and it gets a page in
   your notebook. If you've met it, click its page. To change a call before the next pinch, pick the
   fish or press its letter, and call it again.
4. When every fish is called, throw the next pinch.
5. After the last pinch, correct your notebook if you like. Then type your guess, counting any fish
   that never rose, and press **Enter**.

### A short game

Open <http://127.0.0.1:8080/?site=courtyard&pond=3> in a new tab. A letter or a digit below is a key
to press, and a name is a page to click.

| Step | What you do | What happens |
|-|-|-|
| Pinch 1 | T, N, N, N | The first three pages are named Biscuit, Noodle and Miso. |
| Pinch 2 | T, N, Biscuit, Miso | Fish A is really Noodle, but you call it new, so it becomes Edna. |
| Pinch 3 | T, N, Miso, N | Yoyo and Greta get pages. |
| Pinch 4 | T, Miso, Noodle | Only two fish rise this time. |
| Pinch 5 | T, Yoyo, Miso, N | Bubbles gets a page. |
| The guess | T, 8, Enter | The water clears. |

The verdict begins:

> There were 8 goldfish.
>
> You said 8, which is exactly right! 2 of them never rose.

Perfect recognition would have supported an estimate of 6. You earn the stars "A plausible guess"
and "Exactly right", but not "No mix-ups". The album's one card says "One fish, counted twice" and
"It went by Noodle and Edna."

## What is proved, and what is only tested

Stet proves these things about the game's rules, for every pond, every way of playing and every
save.

- **The fish.** No move changes the pond, and a save that can be read opens the pond that it names.
  Any two fish differ in at least one of ten features. Each pinch brings up two or three of them,
  none twice, and just those are sent to the surface.
- **The notebook.** It has just the fish that rose, in order, on the pages that you gave them. A new
  fish gets a page of its own, and no page ever has two visits from one pinch. Each page shows its
  earliest visit, and the pages are in that order.
- **Corrections.** At the guess, a join or a move is refused only if it would put two visits from
  one pinch on a page. It changes the pages of just the visits that it's about, and doesn't depend
  on who the fish really are. A refusal changes nothing, and Undo gives back exactly the notebook
  that you had.
- **Names.** Every page has a name of 1 to 10 characters, which it keeps through calls and
  corrections. The game takes none of them for another page's, for a tag or for nothing, and until
  the water clears it refuses a name for no other reason. A rename changes nothing but that name,
  apart from adding a step for Undo at the guess.
- **The album.** It has one card for each fish that's on several pages, one for each page that has
  several fish, and no others. A merge's clues tell each of its fish from the others. The list of
  every fish has each one once, with its own pinches and its true number of pages. It marks just
  those that never rose, and gives no fish another's name, except to say that it isn't that fish.
- **The comparison estimate.** It depends only on how many different fish rose and how many came to
  each pinch, so your calls can't change it. It's never below the number of different fish seen.
- **The stars.** Each is given just when it's earned, and recording a game never lowers a best or
  changes another site's.

Everything else is only tested.

- **All that the page shows and does** is tested, mostly in Chromium. That covers the words, clicks,
  taps and keys, and the layout in 48 windows. The tests also read each fish's features back from
  the pixels, for a sample of fish in which every pair of looks comes up.
- **Reading a name** is tested. That covers counting its characters, and telling when it's the same
  as another or passes for a tag. So are the reason for each refusal, the name that a new page gets,
  and that a free name is always found.
- **The estimate's arithmetic** is compared with exact fractions, for every count that a game can
  reach. Its plausible range holds the truth about three times in four.
- **Links and saves** are tested with old and damaged ones, and with random trips through reloads,
  Back and Forward. All 29,997 ponds have to match a fingerprint.
- **A restart of the browser's graphics** is tested by a script, on six screens.

The proofs don't rule out a crash or a hang. For instance, it isn't proved that stocking a pond
ends, but a test stocks every one. That the water keeps in step with the game is checked after each
event in the page tests, and not as you play.

## The rules in full

### The fish

- A fish keeps its markings for the whole pond, and every fish is equally likely to rise.
- Any visible feature may be what tells two fish apart, and the welcome names them all. Two may have
  the same patches and fins, and differ only in color, body or eyes.
- The garden has siblings, and the millpond has near twins. The millpond's notebook is in pencil,
  which hides the coats, so two sketches may look the same and you have to remember their colors.
- The fish at the surface stay in view, and clear of each other and the lilies. None is seen diving
  and rising at once.

### Clicks and keys

- A click or a tap anywhere on a fish that's up, or on its tag, picks it, and never throws a pinch.
  Where two overlap, the one on top wins. One in the water among the fish picks the nearest.
- One press acts once. A double click makes one call, correction or Undo, and on the water it does
  just what one click does. A held key does what one press does.
- There are a few exceptions. At the first pinch, where every fish must be new, every click on **New
  fish** counts. A held key repeats in a text field, but only if it was pressed there, and a held
  Tab goes on from one control to the next.

### Correcting the notebook

From the end of the last pinch until the water clears, you can open any page. It has a portrait of
the fish that really rose at each of its visits, in pencil at the millpond.

- **Join with another page** puts both pages' visits on one, which keeps the name of whichever had
  the earlier first visit.
- **Move**, under a visit, puts it on another page. Or choose **New page**, unless the visit is
  already alone.
- While you choose the other page, the portrait that you're matching stays at the top. **Cancel** or
  **Escape** goes back to the open page, and **Close** or **Escape** from there to the guess.
- Two fish that rose together can't share a page. Such a correction changes nothing, and names the
  earliest pinch that's in the way. Any other is accepted with no hint of whether it's right, and
  takes you back to the guess, where what you've typed is still there.
- Visits are ordered by pinch and then by letter. A page shows its earliest visit, and the pages are
  in that order.
- **Undo** takes back the latest correction or rename, as far back as the notebook that you had when
  the feeding ended. There's no redo.

### Names

- A new page gets one of the game's names, or another if a page has that one. After a move, it's the
  name that the visit would have had if you'd called it new.
- A page keeps its name until it's renamed, or goes by a join, a move or a changed call. The name is
  then free again. You may take any of the game's names that no page has.
- During a feeding, **Rename** (**R**) renames the page of the fish in the light, once that fish has
  been called. At the guess, an open page has **Rename** too, and stays open afterward. Nothing is
  renamed once the water clears.
- The field begins with the page's name. **Enter** or **Save** takes what you've typed. **Escape**,
  **Cancel** or a click outside drops it, and so does saving it unchanged.
- Spaces at the ends are removed, and what's left has to be 1 to 10 characters, counted as you see
  them. So "ë" is one however it's typed, and so is a flag or a family emoji. An invisible one
  doesn't count.
- A name can't be another page's, or pass for one of the game's own tags. So it can't be A, B, C or
  "never rose", begin with "not" and a space, or have a "×". Capitals, extra spaces and invisible
  characters make no difference to either rule.
- In telling whether a name passes for a tag, a Braille blank is taken for a space. A name of
  nothing but Braille blanks, control characters and spaces is refused as empty.
- A name that's refused changes nothing, and a line gives one reason.
- The page goes by your name everywhere. A rename isn't counted as a correction, and changes no
  count, estimate or star.
- In the notebook, a long name runs on to another line. In the water, it's narrowed to fit its tag.

### The verdict

- The verdict and the stars go by the corrected notebook. If any correction hasn't been undone, even
  one that a later one reversed, the album begins with its number of cards before and after, and
  doesn't say that you knew every fish.
- A page with several fish on it gets a card in the album, and so does a fish that went by several
  names. Such a fish's tag is red once the water clears.
- A fish is counted once for each page that shows it. With two or more, its card says "counted
  twice" or "counted 3 times", and its tag has the same number, as in "Noodle ×2". Otherwise its
  card says "mistaken for another", and its tag is its own page's name, or "not Biscuit" if it has
  none.
- The comparison estimate is the population that makes the visits likeliest, as in a capture and
  recapture survey, and a tie goes to the smaller one. A guess is plausible if it makes them at
  least half as likely, or is right. Guesses and estimates stop at 99.
- A game earns a star each for no mix-ups, a plausible guess and an exact one. The browser remembers
  your best at each site. A replay of a pond that you've finished earns stars too.

### Saves and links

- A tab keeps its game across a reload, and across a look at another pond's link, until you choose
  **Leave** or **Another pond**. It keeps your calls, names and corrections, and what Undo can take
  back. It doesn't keep an open page, or a guess that hasn't been made.
- If the browser won't save the game, the page says so. A save that can't be read is a fresh start.
  A game ends with its tab, and closing the tab doesn't ask first.
- A game that was saved with a name that passes for a tag, or for nothing, still opens with all its
  calls, corrections and other names. That page is named "Fish 1", or the next number that the save
  doesn't use.
- From the first pinch, the address names the pond, and a link or a save always means the same pond.
  **Challenge a friend** copies that link, which gives the same visits, but not your names.
- A link is damaged if it gives a site that isn't one of the three, or a pond that isn't a whole
  number from 1 to 9999, even an empty one. It still opens a pond, and a notice says for twelve
  seconds that this may not be the one that you were sent. There's no notice if the address just
  leaves out the site or the pond, or if the damage leaves another good number, as when 165 is cut
  to 16. So check the site and the number in the title before you compare scores.

### The screen

- In windows from 320 by 180 up, the pond is at least 200 pixels a side. The title is in sight, and
  never lies over a fish or its tag. An open page's portraits are no smaller than the notebook's.
- From 320 pixels wide, a long name is whole and clear of its neighbors.
- A screen reader is told of each refusal, and of a damaged link.
- If the browser's graphics restart, every picture comes back by itself.

## Limits

- Other lookalikes are accepted as names, such as "Miso x2" with a plain x, a Cyrillic "В", or
  another page's name with a Braille blank or a control character added.
- A few different emoji are taken for the same name, such as the flags of Scotland and Wales.
- A link whose `&` has become `&amp;` loses its pond with no notice.
- In more than half of the millponds, two fish that rise differ only in their coats.
- High contrast isn't supported, and the shortcuts need Latin letters.
- A large line-up's tags are too small to read on a small phone.

## The code

These commands check a change. The page tests need Chromium, and take several minutes.

    stet prove --thorough
    stet test --thorough --scripts

Everything is in site/, but for one script in test/. In site/src/, rules/ has the game, with no vars
or views, so start at rules/survey.stet. art/ has the shapes, the motion and the painting. game.stet
holds the state, and views/ shows it. Tests are beside what they test, and their shared helpers are
in players.tests, ruler.tests and eyesight.tests.

The code uses the player's words. A *survey* is one game, a *riser* is a fish that's up now, and a
*visit* is one fish at one pinch. A *page* is known by a number that never changes, and its *name*
is what the player sees. A save has older words, with the calls under "names" and the names under
"titles".

**Don't update the fingerprints** in rules/pond.tests to get past a failure, since old links would
then lead to other ponds. Draw ponds only with random's `stream`, `below` and `float`, which Stet
promises to keep the same from one release to the next.

eyesight.tests reads a fish's features at places that were chosen by hand, so a change to a fish's
shape or colors may need a change there.

The page uses Stet's look, icons, dialog, toasts and shortcuts. It leaves out extra/data_table,
since the notebook and the album are galleries of pictures with no columns to sort, and
widgets/tabs, so that the album and the estimate can be read together. It also leaves out
extra/undo, which forgets its oldest steps, and doesn't give them out to be saved.
