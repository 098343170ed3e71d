# Reviews

## 2027-01-09, at 0d88a72

Two small bugs. Neither loses a game or changes a score.

### What was tried

All of it was on the built site, in Chromium.

- 18 random games, six at each site, against a model written apart from the code. They had changed
  calls, 170 renames, 192 corrections, 189 refusals, 79 Undos, and 93 reloads or trips to another
  pond and back. Every page, count, refusal, card, tag and comparison estimate agreed.
- Odd names: emoji, Hebrew, Devanagari, quotes, control characters, 3,000 accents on one letter, a
  paste of a million letters, and Escape in the middle of an input method's word.
- Double clicks, double taps and held keys, in the feeding and around the dialogs. Two tabs
  recording their stars. Damaged links and saves.
- Screenshots with long names at 320 by 568, 568 by 320 and 1200 by 800.

A real phone and a real screen reader weren't tried.

### Bugs

1. **A held T at the last pinch types into the estimate.**
   - Input: open `/?site=courtyard&pond=3`, and call every fish up to the end of pinch 5. Hold **T**
     until it repeats, here five times. Then type 8, and press Enter.
   - Right answer: the guess opens with an empty field, and 8 clears the water. README.md says that
     "a held key acts once", and a held T does at the first pinch.
   - What it did: the field read "ttttt", above the alert "Enter a whole number from 1 to 99."
     Typing made it "ttttt8", and Enter did nothing. One repeat is enough.

2. **A name is refused as another page's, though the two look nothing alike.**
   - Input: in courtyard 3, call the first pinch's fish new. Rename C to the flag of Scotland
     (U+1F3F4 E0067 E0062 E0073 E0063 E0074 E007F), and then A to the flag of Wales
     (U+1F3F4 E0067 E0062 E0077 E006C E0073 E007F). Both are ordinary emoji.
   - Right answer: it's accepted, as Sweden's flag is beside Norway's. It's one character "as you
     see them", and README.md refuses only a name that another page has.
   - What it did: with the Welsh dragon in the field, it said "Another page is already called" and
     showed the Scottish flag. It also refuses a plain black flag beside England's, and a heart and
     a flame beside the one emoji of a burning heart.

### For the owner to decide

Each of these was seen, and none breaks a stated rule.

- **A name can read like one of the game's own tags.** Make the muddled calls, rename Miso "never
  rose", and guess 8. The verdict says that 2 never rose, and three tags say so. Or at pinch 1, call
  A new and rename it "B": two fish in the water are then tagged B. A player who names pages by
  letter would meet this. Should such names be refused?
- **A name can look empty.** A blank Braille cell (U+2800), which people paste to get an empty name,
  is accepted. So is a control character (U+0001).
- **A link can lose its pond without a notice.** `/?site=mill&amp;pond=165`, as a link may be left
  by software that escapes it twice, opened millpond 7458 in silence. README.md allows it, since
  the pond is "left out", but two friends would then compare scores from different ponds.
- **At the millpond, some mix-ups can't be found by looking at the guess.** In 5,771 of its 9,999
  ponds, two of the fish that rise differ only in their coats, which pencil hides. README.md says
  that this may happen, but not that it's most ponds.
