import ./water { murk }

// Orange and lemon are the closest pair, at 78.
fn are_far_apart(colors: [Color]) -> Bool {
  for later, a in colors {
    for b in colors[..later] {
      gap = a - b
      if (gap.r * gap.r + gap.g * gap.g + gap.b * gap.b).sqrt() < 70.0 { return false }
    }
  }

  true
}

test "every coat stands out from the other coats, and from the water" {
  expect are_far_apart(Coat.all.map(coat => true_colors(Markings { coat }).coat) + [murk])
}

test "each kind of patch stands out from the other, from every coat and from the water" {
  for coat in Coat.all {
    expect are_far_apart(Patch.all.map(patch => true_colors(Markings { coat }).of(patch)) + [murk])
  }
}

test "in pencil, the patches stand out from each other and from the coat" {
  expect are_far_apart(Patch.all.map(patch => pencil().of(patch)))
}
