import ../players { call_the_rest_new }
import ../rules/pond { Pond, PondNumber }

// The fish that show at all, however dimly.
fn in_sight(scene: Scene) -> List<Int> {
  var found = List<Int>()
  for rise in scene.rises {
    for slot, fish in rise.fish {
      if rise.swimmer(slot, scene.clock, scene.extent).depth < 1.0 { found.push(fish) }
    }
  }

  found
}

fn is_settled(scene: Scene) -> Bool {
  in_sight(scene) == scene.fish_up()
    and scene.rises.all(
      rise => List
        .filled_by(rise.fish.size, slot => slot)
        .all(slot => rise.swimmer(slot, scene.clock, scene.extent).depth == 0.0)
    )
}

fn throw(edit survey: Survey, edit scene: Scene) {
  call_the_rest_new(edit survey)
  if survey.move_on() { scene.follow(survey, Vector {}) }
}

// The same three fish come to this pond's first two pinches.
test "a fish that comes straight back isn't seen rising while it's still diving" {
  var survey = Survey(Pond(:courtyard, 3)), scene = Scene {}
  throw(edit survey, edit scene)
  scene.advance(5.0)
  throw(edit survey, edit scene)
  for _ in 0..150 {
    scene.advance(0.02)
    expect Set.of(in_sight(scene)).size == in_sight(scene).size
  }

  expect in_sight(scene) == [5, 4, 0] and is_settled(scene)
}

test "asking for less motion just after a pinch doesn't leave its fish under water" {
  var survey = Survey(Pond(:courtyard, 3)), scene = Scene {}
  throw(edit survey, edit scene)
  scene.advance(0.1)
  scene.advance(0.1, is_still: true)
  expect in_sight(scene) == [4, 5, 0] and is_settled(scene)
}

test "a quick guess leaves no diving fish beside the lineup" {
  var survey = Survey(Pond(:courtyard, 3)), scene = Scene {}
  while survey.stage == :feeding {
    scene.advance(5.0)
    throw(edit survey, edit scene)
  }

  expect in_sight(scene) == [2, 0, 3]
  scene.begin_clearing()
  expect in_sight(scene).is_empty()
}

type Step = throw | wait(hundredths: u8) | switch_motion

test "at any pace, no fish shows twice, and soon just the pinch's own are up" (
  number: PondNumber,
  steps: List<Step>,
) {
  var survey = Survey(Pond(:courtyard, number)), scene = Scene {}, is_still = false
  for step in steps {
    match step {
      :throw => throw(edit survey, edit scene)
      :wait(hundredths) => scene.advance(F64(hundredths) / 100.0, is_still: is_still)
      :switch_motion => is_still = not is_still
    }

    expect Set.of(in_sight(scene)).size == in_sight(scene).size
  }

  scene.advance(2.5, is_still: is_still)
  expect in_sight(scene) == survey.notebook.risers.map(riser => riser.fish) and is_settled(scene)
}
