test "sunlight begins just above a gable's slope, and above a step" {
  shadow = Shadow {
    edge: [Point(0.0, 100.0), Point(40.0, 120.0), Point(40.0, 60.0), Point(90.0, 60.0)],
  }

  expect shadow.is_sunlit(Point(10.0, 105.5)) and not shadow.is_sunlit(Point(10.0, 104.5))
  expect shadow.is_sunlit(Point(41.0, 61.0)) and not shadow.is_sunlit(Point(39.0, 61.0))
}

test "in any year the pots are shaded, and the top of the wall is lit" (year: Int, seed: u32) {
  var rng = random.new(seed)
  shadow = Shadow.for_year(year, edit rng)
  for x in 0..=320 by 4 {
    expect not shadow.is_sunlit(Point(F64(x), 90.0))
    expect shadow.is_sunlit(Point(F64(x), 185.0))
  }
}
