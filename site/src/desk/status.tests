import test_tabs { css }
import ../helpers { figures, open_after }
import ../rules/journey { Move }
import ../rules/publicity { Commission }

with test_tabs

test "the gauges follow her fatigue, and the news that has reached Paris" {
  gazette = Move.hire(Commission { medium: :gazette, tale: :tall })
  tab = open_after([:show(8), gazette, :walk(:aix), :walk(:gap)])

  // The mail took three days, and has just come.
  expect figures(tab) == ["24 May", "100 fr", "0 bales", "11", "90%"]
  expect tab.is_visible("52 days left") and tab.texts(css(".alarming dt")) == ["Hay", "Tired"]
  expect tab.attribute(css("#fatigue .level"), "style") == "width: 91%;"
  expect tab.attribute(css("#astonishment .level"), "style") == "width: 90%;"
}

test "each gauge marks the level that matters, and her last bale is no cause for alarm" {
  tab = open_after([:walk(:arles)])
  expect tab.attribute(css("#fatigue .mark"), "style") == "left: 66%;"
  expect tab.attribute(css("#astonishment .mark"), "style") == "left: 75%;"
  expect figures(tab)[2] == "1 bale" and tab.count(css(".alarming")) == 0
}
