// What a goldfish looks like from above. A fish is nothing but its markings, so two fish that
// aren't equal can always be told apart by one of the features here.
import random { Rng }

pub type Coat = scarlet | orange | lemon | blue
pub type Patch = plain | white | black
pub type Tail = forked | fan | veil
pub type Fins = short | long
pub type Build = slim | round
pub type Eyes = small | bulging

// Left and right are the fish's own.
pub data Markings {
  coat: Coat = :orange,
  head: Patch = :plain,
  left: Patch = :plain,
  right: Patch = :plain,
  rump: Patch = :plain,
  tips: Patch = :plain,
  tail: Tail = :forked,
  fins: Fins = :short,
  build: Build = :slim,
  eyes: Eyes = :small,
}

pub table Feature | label: Str {
  coat            | "coat"
  head            | "head"
  left            | "left side"
  right           | "right side"
  rump            | "rump"
  tips            | "fin tips"
  tail            | "tail"
  fins            | "side fins"
  build           | "body"
  eyes            | "eyes"
}

// The word for how one feature looks, such as "black" for the head.
pub fn Markings.look(self, feature: Feature) -> Str {
  match feature {
    :coat => @coat.name
    :head => @head.name
    :left => @left.name
    :right => @right.name
    :rump => @rump.name
    :tips => @tips.name
    :tail => @tail.name
    :fins => @fins.name
    :build => @build.name
    :eyes => @eyes.name
  }
}

// The features by which two fish can be told apart.
pub fn differences(a: Markings, b: Markings) -> List<Feature> {
  claim result.is_empty() == (a == b)
  claim every feature: Feature { result.has(feature) == (a.look(feature) != b.look(feature)) }

  Feature.all.filter(feature => a.look(feature) != b.look(feature))
}

// More clues than this would crowd a caption, so they're only given where they're needed.
const enough_clues = 3

// The first few features that aren't the same in all of these fish, and any others that it takes to
// tell each from the rest.
pub fn clues_among(fish: [Markings]) -> List<Feature> {
  claim every a in fish {
    every b in fish {
      a == b or (any clue in result { a.look(clue) != b.look(clue) })
    }
  }

  claim every clue in result {
    any a in fish {
      any b in fish { a.look(clue) != b.look(clue) }
    }
  }

  var clues = List<Feature>()
  for done, feature in Feature.all {
    invariant every a in fish {
      every b in fish {
        (every earlier in Feature.all[..done] { a.look(earlier) == b.look(earlier) })
          or (any clue in clues { a.look(clue) != b.look(clue) })
      }
    }

    is_wanted = fish.any(a => fish.any(b => {
      a.look(feature) != b.look(feature)
        and (clues.size < enough_clues or clues.all(clue => a.look(clue) == b.look(clue)))
    }))

    if is_wanted { clues.push(feature) }
  }

  clues
}

// Such as "orange coat, white head, forked tail". It leaves out the parts that have no patch.
pub fn Markings.description(self, with_coat: Bool = true) -> Text {
  Feature.all
    .filter(feature => @look(feature) != Patch.plain.name and (with_coat or feature != :coat))
    .map(feature => "{@look(feature)} {feature.label}")
    .join(", ")
}

pub fn random_markings(edit rng: Rng) -> Markings {
  var markings = Markings {}
  for feature in Feature.all { markings.reroll(feature, edit rng) }
  markings
}

// Chooses one feature afresh, which may leave it as it was.
pub fn Markings.reroll(edit self, feature: Feature, edit rng: Rng) {
  match feature {
    :coat => @coat = one_of(Coat.all, edit rng)
    :head => @head = one_of(Patch.all, edit rng)
    :left => @left = one_of(Patch.all, edit rng)
    :right => @right = one_of(Patch.all, edit rng)
    :rump => @rump = one_of(Patch.all, edit rng)
    :tips => @tips = one_of(Patch.all, edit rng)
    :tail => @tail = one_of(Tail.all, edit rng)
    :fins => @fins = one_of(Fins.all, edit rng)
    :build => @build = one_of(Build.all, edit rng)
    :eyes => @eyes = one_of(Eyes.all, edit rng)
  }
}

fn one_of<T: Copy>(choices: [T], edit rng: Rng) -> T { choices[rng.below(choices.size)] }
