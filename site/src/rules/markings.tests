import random

test "a fish and its mirror image differ on both sides" {
  expect differences(Markings { left: :black }, Markings { right: :black }) == [:left, :right]
}

test "a description names each feature but the plain ones" {
  fish = Markings { coat: :lemon, head: :black, right: :white, tail: :veil, eyes: :bulging }
  expect fish.description()
    == "lemon coat, black head, white right side, veil tail, short side fins, slim body, bulging eyes"
}

test "two fish share a description only if they're alike" (
  a: Markings,
  feature: Feature,
  seed: u8,
) {
  var rng = random.new(seed), b = copy a
  b.reroll(feature, edit rng)
  expect differences(a, b).all(changed => changed == feature)
  expect (a.description() == b.description()) == (a == b)
}

test "random fish vary in every feature" (feature: Feature) {
  var rng = random.new(1)
  expect (List.filled_by(30, _ => random_markings(edit rng))).any(
    fish => fish.look(feature) != Markings {}.look(feature)
  )
}

test "a fourth clue is given only if two of the fish would otherwise read alike" {
  odd = Markings { coat: :blue, head: :white, left: :black, rump: :white }
  expect clues_among([odd, Markings {}]) == [:coat, :head, :left]
  expect clues_among([odd, Markings {}, Markings { tail: :fan, eyes: :bulging }])
    == [:coat, :head, :left, :tail]
}
