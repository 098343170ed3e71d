import ./album { Merge, Split }
import ./estimate { Estimate }

const supported = Estimate { seen: 8, best: 10, low: 9, high: 12 }
const flawless = Album { splits: [], merges: [], perfect: supported, by_notebook: supported }

test "a guess is plausible anywhere in the range, or if it's right" {
  expect [8, 9, 12, 13, 14].map(guess => stars_earned(flawless, 14, guess).size) == [1, 2, 2, 1, 3]
}

test "either kind of mix-up costs the first star" {
  split = Album { ..flawless, splits: [Split { fish: 0, pages: [0, 3] }] }
  merged = Album { ..flawless, merges: [Merge { page: 0, fish: [0, 3] }] }
  expect stars_earned(split, 10, 10) == [:sound_guess, :spot_on]
  expect stars_earned(merged, 10, 11) == [:sound_guess]
}
