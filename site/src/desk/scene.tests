import test_tabs { css }
import ../rules/journey { Move }
import ../testing/helpers { figures, forecast_at, open_after, open_gates, spend_time }
import ../testing/journeys { lying_to_marseille }

with test_tabs

const caption = css("figcaption p")

test "the picture has a figure for each forty people, and each bale of hay" {
  tab = open_after([:show(12)])
  expect tab.texts(caption) == [
    "875 paid 12 sous in Marseille, and were delighted. Now spread the word to the towns ahead, and buy hay before you travel.",
  ]
  expect tab.count(css(".cheering .onlooker")) == 22 and tab.count(css(".bale")) == 2
}

test "the crowd that waits at the gates doesn't follow the price that's chosen" {
  tab = open_after([])
  expect tab.count(css(".onlooker")) == 44
  expect forecast_at(tab, 15) == ["218", "Delighted", "163 fr"]
  expect tab.count(css(".onlooker")) == 44
}

test "she lies down in the picture when she's tired" {
  tab = open_after([:walk(:aix)])
  expect tab.texts(caption) == ["She has reached Aix."] and tab.count(css("figure .lying")) == 0
  tab.click("Travel")
  tab.click("To Gap")
  expect tab.count(css("figure .walking")) == 1
  tab.click("Skip ahead")
  expect tab.texts(caption) == ["Walked toward Gap. She’s tired, and has folded her legs."]
  expect tab.count(css("figure .lying")) == 1
}

test "a purchase can be taken back, until the day is over" {
  tab = open_after([:show(8), :buy_coat, :buy_hay(2)])
  tab.click("Take it back")
  expect figures(tab) == ["21 May", "560 fr", "2 bales", "1", "100%"]
  tab.click("Travel")
  spend_time(tab, "Open field")
  expect not tab.is_visible("Take it back")
}

test "she wears a coat in the rain, once she has one" {
  tab = open_after([Move.show(8)] + List.filled(11, Move.rest(:field)))
  expect tab.count(css("figure .rain")) == 1 and tab.count(css(".coat")) == 0
  tab.click("Travel")
  tab.click("A raincoat")
  expect tab.count(css(".coat")) == 1
  for _ in 0..2 { spend_time(tab, "Open field") }
  expect tab.count(css("figure .rain")) == 0 and tab.count(css(".coat")) == 0
}

test "a crowd waits calmly at the gates, and riots as soon as they open" {
  tab = open_after(lying_to_marseille)
  expect tab.count(css(".onlooker")) == 1400 / 40 and tab.count(css(".furious")) == 0
  tab.click(open_gates)
  expect tab.count(css(".furious .onlooker")) == 1400 / 40 and tab.count(css(".pitchfork")) == 18
  expect tab.texts(css(".bubble + text")) == ["Swindlers!"]
}

test "she lies down to rest in the town, and leaves it behind to walk" {
  tab = open_after([])
  tab.click("Travel")
  tab.click("Open field")
  expect tab.count(css("figure .lying")) == 1 and tab.count(css(".skyline")) == 1
  tab.click("Skip ahead")
  tab.click("To Aix")
  expect tab.count(css("figure .lying")) == 0 and tab.count(css(".skyline")) == 0
}
