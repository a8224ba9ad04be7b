import test_tabs { css }
import ../rules/journey { Move }
import ../rules/publicity { Commission }
import ../testing/helpers { figures, open_after }

with test_tabs

test "the gauges follow her fatigue, and the news that has reached Paris" {
  gazette = Move.hire(Commission { medium: :gazette, tale: :tall })
  tab = open_after([:show(8), gazette, :walk(:aix), :walk(:gap)])

  // The mail took three days, and has just come.
  expect figures(tab) == ["24 May", "100 fr", "0 bales", "11", "90%"]
  expect tab.is_visible("52 days left") and tab.texts(css(".alarming dt")) == ["Hay", "Tired"]
  expect tab.attribute(css("#fatigue .level"), "style") == "width: 91%;"
  expect tab.attribute(css("#astonishment .level"), "style") == "width: 90%;"
}

test "each gauge marks the level that matters, and her last bale is no cause for alarm" {
  tab = open_after([:walk(:arles)])
  expect tab.attribute(css("#fatigue .mark"), "style") == "left: 66%;"
  expect tab.attribute(css("#astonishment .mark"), "style") == "left: 75%;"
  expect figures(tab)[2] == "1 bale" and tab.count(css(".alarming")) == 0
}

test "a finished journey shows no days left, and nothing in red" {
  (days, name, alarms) = each((55, "1 day left", 2), (56, "Date", 0))
  tab = open_after(List.filled(52, Move.rest(:field)) + List.filled(days - 52, Move.show(8)))
  expect figures(tab)[2] == "0 bales" and tab.is_visible("Tired")
  expect tab.texts(css("#date dt")) == [name] and tab.count(css(".alarming")) == alarms
}
