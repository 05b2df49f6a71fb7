import test_tabs { css, open_tab, role }

test "the page shows the balcony" with test_tabs {
  tab = open_tab("/")
  expect tab.is_visible(role(:img, "The balcony"))
  expect tab.color_at(css("canvas"), 100.0, 100.0).a == 255
}
