import test_tabs { css, open_tab }

with test_tabs

test "the first lunch is drawn with its tables, its customers and the tea line" {
  tab = open_tab("/")
  expect tab.texts(css(".table")) == ["Jade", "Chili"]
  expect tab.texts(css(".customer")) == List.filled_by(33, i => "{i + 1}")
  expect tab.count(css(".drinker")) == 5
  expect tab.count(css(".arrows")) == 1 and tab.count(css(".cloth-chili .arrows.clockwise")) == 1
}
