import ./point { Point }

fn gripped(family: Family, grip: Grip, head: Point) -> List<Material> {
  genes = Genes { family, reach: 30, grip }
  Material.all.filter(material => genes.can_grip(Support(material, Point(0.0, 0.0), head)))
}

test "a stronger grip adds canes, and then the other habit's support" {
  upright = Point(0.0, 60.0)
  expect gripped(:honeysuckle, each(1, 3), upright) == [:pole]
  expect gripped(:honeysuckle, each(4, 6), upright) == [:pole, :cane]
  expect gripped(:honeysuckle, 7, upright) == [:pole, :cane, :string]
  expect gripped(:sweet_pea, each(1, 3), upright) == [:string]
  expect gripped(:sweet_pea, each(4, 6), upright) == [:cane, :string]
  expect gripped(:sweet_pea, 7, upright) == [:pole, :cane, :string]
}

test "only tendrils grip a level support" {
  level = Point(60.0, 5.0)
  expect gripped(:runner_bean, 9, level).is_empty()
  expect gripped(:snake_gourd, 9, level) == [:pole, :cane, :string]
}

test "offspring vary to both sides of their parent" {
  var rng = random.new(1)
  parent = Genes { family: :sweet_pea, reach: 30, grip: 5 }
  brood = List.filled_by(100, _ => parent.offspring(edit rng))
  for reach in [26, 28, 30, 32, 34] { expect brood.any(child => child.reach == reach) }
  for grip in [4, 5, 6] { expect brood.any(child => child.grip == grip) }
}
