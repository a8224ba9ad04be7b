import test_tabs { css, open_tab }

with test_tabs

test "the map has every town and road, and the giraffe is at Marseille" {
  tab = open_tab("/")
  expect tab.count(css(".town")) == 24 and tab.count(css(".road")) == 39
  expect tab.attribute(css(".procession"), "transform") == "translate(508.0 786.0)"
}
