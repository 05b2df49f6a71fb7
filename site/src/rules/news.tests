import ./garden { with_trellis }

test "each catch, seed and watering is news just once" {
  var garden = with_trellis([:pole, :string]), heard = List<News>()
  for tick in 0..2100 {
    before = glance(garden)
    if tick is 400 | 1200 { garden.pour(0) }
    garden.grow()
    heard.extend(since(before, garden))
  }

  expect garden.seed_count() > 0
  expect Kind.all.map(kind => Int(heard.count(news => news.kind == kind)))
    == [2, garden.seed_count(), 2]
}
