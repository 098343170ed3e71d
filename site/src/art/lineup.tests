type Population = Int where 5 <= it <= 23

test "every fish gets a place of its own, inside the pond" (
  count: Population,
  wider: u8,
  is_tall: Bool,
) {
  long_side = 250.0 + 2.0 * F64(wider)
  extent = if is_tall {
    Vector { x: 250.0, y: long_side }
  } else {
    Vector { x: long_side, y: 250.0 }
  }

  lineup = Lineup(count, extent)
  swimmers = List.filled_by(count, place => lineup.swimmer(place, 9.0))
  for place, swimmer in swimmers {
    Pose { at, size, .. } = swimmer.pose
    expect swimmer.depth == 0.0 and size > 0.4
    expect at.x.abs() + 65.0 * size < extent.x and at.y - 45.0 * size > -extent.y
    expect swimmer.tag_at.y + 15.0 < extent.y
    for other in swimmers[..place] {
      gap = other.pose.at - at
      expect gap.x.abs() > 130.0 * size or gap.y.abs() > 200.0 * size
    }
  }
}
