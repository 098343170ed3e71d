import ./pond { PondNumber, Site }

test "no two pages share a name, even if every visit is called new" (
  site: Site,
  number: PondNumber,
) {
  pond = Pond(site, number)
  most_pages = 3 * site.pinches
  expect Set.of(List.filled_by(most_pages, page => pet_name(pond, page))).size == most_pages
}
