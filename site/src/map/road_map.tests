import test_tabs { css, wait }
import ../rules/journey { Move }
import ../rules/publicity { Commission }
import ../rules/towns { Town }
import ../testing/helpers { open_after, open_game, spend_time }
import ../testing/journeys { lying_to_marseille, planned, stops_at }

with test_tabs

const peddler = Move.hire(Commission { medium: :peddler(:grenoble), tale: :tall })

test "a peddler is drawn where he has got to, and a town glows only after he has been there" {
  tab = open_after([:show(8), peddler, :rest(:field)])
  tab.click("Travel")

  // In a day he covers the stage to Aix, and one of the three from there to Gap.
  expected = geometry.along(:aix, :gap, 1.0 / 3.0)
  expect tab.attribute(css(".tone-tall .courier"), "transform") == "translate({expected.text()})"
  expect tab.count(css("#halo-aix.tone-tall")) == 1 and tab.count(css("#halo-gap")) == 0
  spend_time(tab, "Open field")
  spend_time(tab, "Open field")

  // Gap has known for a day, and is 8% excited.
  expect tab.attribute(css("#halo-gap.tone-tall"), "r") == "17.3"
  expect tab.count(css("#halo-grenoble")) == 0
}

test "a riot marks the towns that have heard of it" {
  tab = open_after(lying_to_marseille + [Move.show(8)])
  expect tab.count(css(".tone-bad .courier")) == 3 and tab.count(css(".distrust")) == 0
  tab.click("Travel")
  spend_time(tab, "Open field")

  // Those are Marseille, Aix, Toulon, Arles, Nîmes, Avignon and Gap.
  expect tab.count(css(".distrust")) == 7
}

test "the procession moves along the road during a day" {
  tab = open_after([])
  tab.click("Travel")
  tab.click("To Aix")

  // A day lasts 800 ms, and this road has one stage.
  for part in [0.25, 0.5] {
    wait(200ms)
    expected = geometry.along(:marseille, :aix, part)
    expect tab.attribute(css(".procession"), "transform") == "translate({expected.text()})"
  }
}

test "as a day passes, a trail ends at its peddler, and the town ahead is dark until he gets there" {
  tab = open_after([:show(8), peddler])
  tab.click("Travel")
  tab.click("Open field")
  wait(200ms)
  halfway = geometry.along(:marseille, :aix, 0.5).text()
  trail = tab.attribute(css(".tone-tall .trail"), "d") else ""
  expect trail.starts_with("M508.0 786.0") and trail.ends_with(halfway)
  expect tab.attribute(css(".tone-tall .courier"), "transform") == "translate({halfway})"
  expect tab.attribute(css(".tone-tall .trail"), "opacity") == "1"

  wait(200ms)
  expect tab.attribute(css(".tone-tall .ripple"), "cx") == "536"
  expect tab.count(css("#halo-aix.tone-tall")) == 0
  wait(100ms)
  expect tab.count(css("#halo-aix.tone-tall")) == 1
}

test "the map marks the cities, the steep roads, each day's walk and the town that's picked" {
  tab = open_after([])
  expect tab.attribute("Look at Paris", "transform") == "translate(205 72)"
  expect tab.count(css(".dot.city")) == 11 and tab.count(css(".verge.steep")) == 7

  // The 39 roads have 93 stages, and the last of each ends at a town.
  expect tab.count(css(".milestone")) == 93 - 39
  expect tab.texts(css(".town[aria-pressed=true]")) == ["Avignon"]
}

test "she lies down on the map when she's tired" {
  tab = open_after([:walk(:aix), :walk(:gap)])
  expect tab.count(css(".procession .lying")) == 1
  spend_time(tab, "Open field")
  expect tab.count(css(".procession .lying")) == 0
}

test "the map draws her route from where she is, and numbers the stops" {
  tab = open_game(planned(stops_at([:avignon, :lyon]), [:walk(:aix), :walk(:gap)]))
  paths = List.filled_by(tab.count(css(".route path")), i => {
    tab.attribute(css(".route path:nth-of-type({i + 1})"), "d") else ""
  })

  towns: List<Town> = [
    :gap, :aix, :avignon, :valence, :lyon, :roanne, :moulins, :nevers, :fontainebleau, :paris,
  ]
  expect paths[0].starts_with("M580.0 626.0")
  expect paths[0].ends_with(geometry.along(:aix, :gap, 2.0 / 3.0).text())
  expect paths[1..] == List.filled_by(9, i => geometry.road_path(towns[i], towns[i + 1]))
  expect tab.attribute(css(".stop-number", text: "2"), "transform") == "translate(456 449)"
}

test "a finished journey has no route or stops, even while it's watched again" {
  tab = open_game(planned(stops_at([:lyon]), List.filled(56, Move.rest(:field))))
  if each(false, true) { tab.click("Watch the journey again") }
  expect tab.count(css(".route, .stop-number, #prospects button")) == 0
}

test "a peddler who doubles back is drawn in one place, on his way back" {
  roundabout = Commission { medium: :peddler_on_route([:gap], :avignon), tale: :tall }
  tab = open_after([Move.show(8), :hire(roundabout)] + List.filled(3, Move.rest(:field)))
  expected = geometry.along(:gap, :aix, 2.0 / 3.0)
  expect tab.attribute(css(".tone-tall .courier"), "transform") == "translate({expected.text()})"
  expect tab.count(css(".tone-tall .courier")) == 1 and tab.count(css(".tone-tall .trail")) == 2
}
