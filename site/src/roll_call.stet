// Lists the whole pond, for when the water has cleared.
import ./names { pet_name }
import ./rules/album { names_of }
import ./rules/survey { Survey }

// A fish has no names if it never rose, and several if it was counted more than once.
pub data Resident { key fish: Int, names: List<Text> }

// The fish come in the order that they first rose, and then those that never did.
pub fn roll_call(survey: Survey) -> List<Resident> {
  claim result.size == survey.pond.fish.size

  var residents = List.filled_by(survey.pond.fish.size, fish => Resident {
    fish,
    names: names_of(survey.sightings, fish).map(name => pet_name(survey.pond, name)),
  })

  residents.sort_by(
    resident => survey.sightings.find_where(sighting => sighting.fish == resident.fish)
      else survey.sightings.size
  )
  residents
}

pub fn Resident.label(self) -> Text {
  match @names {
    [] => "never rose"
    [name] => name
    [first, ..] => "{first} ×{@names.size}"
  }
}
