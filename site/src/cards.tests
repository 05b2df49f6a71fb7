import test_tabs { css, wait }
import ./helpers { advice, drag, move_to, open_game }
import ./rules/balcony { Seed }
import ./rules/garden { Garden, grow_days, sown_with, tall }

with test_tabs

// Pots 1, 2 and 5 are sown.
fn three_vines() -> Garden {
  sown_with([
    Seed { pot: 0, genes: Genes { family: :honeysuckle, reach: 40, grip: 3 } },
    Seed { pot: 1, genes: Genes { family: :sweet_pea, reach: 22, grip: 4 } },
    Seed { pot: 4, genes: Genes { family: :runner_bean, reach: 56, grip: 7 } },
  ])
}

test "each card gives what its vine inherited" {
  tab = open_game(garden: three_vines())
  expect tab.texts(css(".vines h2")) == ["1 Honeysuckle", "2 Sweet pea", "5 Runner bean"]
  expect tab.texts(css(".traits")) == [
    "Left-handed twiner · reach 40 cm",
    "Tendrils · reach 22 cm",
    "Right-handed twiner · reach 56 cm",
  ]
  expect tab.texts(css(".grip"))
    == ["Grip 3: poles", "Grip 4: canes and strings", "Grip 7: poles, canes and strings"]
}

test "someone who follows the advice gets a vine climbing, and is told of the next" {
  tab = open_game(garden: three_vines())
  expect advice(tab).starts_with("Drag up the wall through a seedling's dotted ring")
  drag(tab, (35, 24), (35, 90))
  wait(3s)
  expect tab.texts(css(".doing"))
    == ["Climbing a pole", "Feeling for support", "Feeling for support"]
  expect advice(tab) == "The sweet pea in pot 2 would like a string through its ring."
}

test "a support that's being drawn is measured, and says whom it suits" {
  tab = open_game(garden: three_vines())
  move_to(tab, (100, 100))
  tab.pointer_down()
  move_to(tab, (130, 140))
  expect advice(tab) == "Pole, 50 cm. It suits pots 1 and 5."
  move_to(tab, (300, 110))
  expect advice(tab) == "Pole, 80 cm. It's too level for a twiner. No vine here can grip it."
}

test "dry pots are named until they're watered" {
  var garden = three_vines()
  grow_days(edit garden, 1, is_watered: false)
  tab = open_game(garden: garden)
  tab.click("Water pot 5")
  expect tab.texts(css(".doing"))
    == ["Dry, and not growing", "Dry, and not growing", "Drooping, with nothing in reach"]
  expect advice(tab) == "Nothing will grow in pots 1 and 2 without water."
  tab.click("Water all")
  expect tab.texts(css(".doing"))[1] == "Drooping, with nothing in reach"
}

test "a vine that has reached the roof doesn't ask for more" {
  var garden = sown_with([Seed { pot: 1, genes: Genes { family: :sweet_pea, reach: 30, grip: 1 } }])
  garden.place(tall(:string, 1))
  grow_days(edit garden, 4)
  tab = open_game(garden: garden)
  expect tab.texts(css(".doing")) == ["Feeling for support"]
  expect advice(tab).starts_with("Each golden pod is a seed.")
}
