import ./pond { PondNumber, Site }

test "no two pages share a name, even if every visit is called new" (
  site: Site,
  number: PondNumber,
) {
  pond = Pond(site, number)
  most_pages = 3 * site.pinches
  expect Set.of(List.filled_by(most_pages, page => pet_name(pond, page))).size == most_pages
}

test "a new page gets a pet name, even if the player has taken every one that they can" {
  pond = Pond(:mill, 111)
  last_page = 3 * pond.site.pinches - 1
  var names = Names()
  for page in 0..last_page { names.give(page, pet_name(pond, pet_names.size - 1 - page)) }
  give_pet_name(edit names, pond, last_page, last_page)
  expect names.by_page[last_page] == pet_name(pond, 5)
}
