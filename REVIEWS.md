# Reviews

## 2027-01-09, at 0d88a72

Two small bugs. Neither loses a game or changes a score.

### What was tried

All of it was on the built site, in Chromium.

- 18 random games, six at each site, against a model written apart from the code. They had changed
  calls, 170 renames, 192 corrections, 189 refusals, 79 Undos, and 93 reloads or trips to another
  pond and back. Every page, count, refusal, card, tag and comparison estimate agreed.
- Odd names: emoji, Hebrew, Devanagari, quotes, control characters, 3,000 accents on one letter, a
  paste of a million letters, and Escape in the middle of an input method's word.
- Double clicks, double taps and held keys, in the feeding and around the dialogs. Two tabs
  recording their stars. Damaged links and saves.
- Screenshots with long names at 320 by 568, 568 by 320 and 1200 by 800.

A real phone and a real screen reader weren't tried.

### Bugs

1. **A held T at the last pinch types into the estimate.**
   - Input: open `/?site=courtyard&pond=3`, and call every fish up to the end of pinch 5. Hold **T**
     until it repeats, here five times. Then type 8, and press Enter.
   - Right answer: the guess opens with an empty field, and 8 clears the water. README.md says that
     "a held key acts once", and a held T does at the first pinch.
   - What it did: the field read "ttttt", above the alert "Enter a whole number from 1 to 99."
     Typing made it "ttttt8", and Enter did nothing. One repeat is enough.

2. **A name is refused as another page's, though the two look nothing alike.**
   - Input: in courtyard 3, call the first pinch's fish new. Rename C to the flag of Scotland
     (U+1F3F4 E0067 E0062 E0073 E0063 E0074 E007F), and then A to the flag of Wales
     (U+1F3F4 E0067 E0062 E0077 E006C E0073 E007F). Both are ordinary emoji.
   - Right answer: it's accepted, as Sweden's flag is beside Norway's. It's one character "as you
     see them", and README.md refuses only a name that another page has.
   - What it did: with the Welsh dragon in the field, it said "Another page is already called" and
     showed the Scottish flag. It also refuses a plain black flag beside England's, and a heart and
     a flame beside the one emoji of a burning heart.

### For the owner to decide

Each of these was seen, and none breaks a stated rule.

- **A name can read like one of the game's own tags.** Make the muddled calls, rename Miso "never
  rose", and guess 8. The verdict says that 2 never rose, and three tags say so. Or at pinch 1, call
  A new and rename it "B": two fish in the water are then tagged B. A player who names pages by
  letter would meet this. Should such names be refused?
- **A name can look empty.** A blank Braille cell (U+2800), which people paste to get an empty name,
  is accepted. So is a control character (U+0001).
- **A link can lose its pond without a notice.** `/?site=mill&amp;pond=165`, as a link may be left
  by software that escapes it twice, opened millpond 7458 in silence. README.md allows it, since
  the pond is "left out", but two friends would then compare scores from different ponds.
- **At the millpond, some mix-ups can't be found by looking at the guess.** In 5,771 of its 9,999
  ponds, two of the fish that rise differ only in their coats, which pencil hides. README.md says
  that this may happen, but not that it's most ponds.

## 2027-01-09, a second look, at 121ad69

Three more bugs. None loses a game, but the first two can leave a call that the player didn't mean,
which costs a star unless it's corrected at the guess. The code hasn't changed since the review
above, so its two bugs are still open.

### What was tried

That review checked the rules and the names. This one looked at the water, and at the browser round
the game. All of it was on the released site, in Chromium.

- Which fish a click picks, mapped over two whole feedings, and then tried by mouse and by touch.
  Double clicks on the water, and on dialogs that lie over it.
- Back and Forward to pages that the browser had kept in memory, with a dialog left open. Storage
  refused outright, a challenge copied over plain HTTP, and a lost graphics process.
- Dark mode, high contrast, reduced motion and a 24-pixel default font. A line-up of 23 and a guess
  of 99 at 320 by 568.
- Caps Lock and a Russian keyboard, shortcuts after the focused button is disabled, a selection
  dragged out of the name's field, odd guesses, and names that differ by an accent or a space.

A real phone, a real screen reader and other browsers weren't tried.

### Bugs

The points in 1 and 2 are for a window of 1200 by 800 with reduced motion, which holds the fish still.
Both bugs were also seen with moving fish, by touch, at 390 by 844.

1. **A click on the end of a fish's tail picks another fish.**
   - Input: in courtyard 3, make the right calls for two pinches. At pinch 3, call A new (Yoyo), B
     "Biscuit" and C new. To mend B's call, click its big yellow tail at (245, 560), and then Miso's
     page.
   - Right answer: B is picked, and becomes Miso. README.md says that to change a call, you "pick the
     fish or its letter", and the click is well inside B, and nowhere on A.
   - What it did: it picked A, so Miso went to A. Yoyo's page was gone, B was still Biscuit, and one
     wrong call had become two. About the last quarter of B's tail does this, and so does a corner of
     each of the other two tails.

2. **A click on the outer end of a long tag throws the next pinch.**
   - Input: in courtyard 3, call the first pinch's fish new, rename C "Split fin", and press A. Click
     C's tag at (680, 432), just after the "n". The tag runs to 685.
   - Right answer: C is picked, as it is by a click at (670, 432). The tag is the fish's letter.
   - What it did: it went on to pinch 2. There's no way back, so the call that the player was about to
     change stands until the guess. This takes a tag at the left or right of the feeding, and only its
     last few pixels: about 5 on the phone. A name as short as the game's own "Bubbles" did it there.

3. **The notebook's portraits go blank if the browser's graphics restart.**
   - Input: in courtyard 3, with canvases drawn by the GPU, call the first pinch's fish new and throw
     the second. Restart the graphics process, as a driver's reset would. Here that was DevTools'
     `Browser.crashGpuProcess`, with SwiftShader as the GPU.
   - Right answer: the portraits come back, as the fish in the water do. They're all that the player
     has to recognize a fish by.
   - What it did: Biscuit, Noodle and Miso were empty green cards, and still were at the next pinch.
     Only pages begun afterward had a fish. A reload brings them back, but nothing says so.

### For the owner to decide

Each of these was seen, and none breaks a stated rule.

- **A double click on the water can start a pinch at B or C.** In courtyard 3 at 1200 by 800, with
  motion, call the first pinch, and double-click at (380, 740). Pinch 2 asks about C, since the
  second click picked it before it had surfaced. A player who then calls A, B and C in order, without
  reading the prompt, gets all three wrong. Should it do just what one click does?
- **High contrast hides some things.** With forced colors, the chart has no bars. In the light theme,
  the picked fish's name and the chosen site's name are white on cream, and can't be read. In the dark
  one, black fin tips are faint against a portrait's black ground. Should the game support it?
- **The line-up's tags can't be read on a small phone.** In millpond 165 at 320 by 568, their letters
  are about 4 pixels high. The list of every fish has the same words, at the foot of the verdict.
- **The shortcuts need a Latin keyboard.** With a Russian layout, the N key did nothing. The buttons
  still do everything that the keys do.
