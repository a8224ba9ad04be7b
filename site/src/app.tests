import test_tabs { BrowserTab, css, open_tab, wait }
import ./rules/almanac
import ./rules/game { Game }
import ./rules/itinerary { Stop }
import ./rules/journey { Journey }
import ./rules/outlook/distances
import ./rules/talk
import ./rules/towns { Town }
import ./testing/helpers {
  figures, listed_dates, open_after, open_game, open_gates, open_save, save_elsewhere, spend_time,
  stops,
}
import ./testing/journeys { planned }
import ./testing/model

with test_tabs

test "the map has every town and road, and the giraffe is at Marseille" {
  tab = open_tab("/")
  expect tab.count(css(".town")) == 24 and tab.count(css(".road")) == 39
  expect tab.attribute(css(".procession"), "transform") == "translate(508.0 786.0)"
}

test "the instructions open and close" {
  tab = open_tab("/")
  expect tab.is_visible(
    "Reach Paris by 15 July, and end with 4,000 fr and the capital 75% astonished."
  )
  tab.click("How to play")
  expect tab.is_visible("How to walk a giraffe to Paris")
  for rule in [
    "builds for 4 days and fades over 8.",
    "20 sous to the franc",
    "hay adds 2 more",
    "At 8 she won’t walk",
    "Add stops in the Itinerary tab",
    "count the rain in the 7 days of weather that Travel shows. Later rain isn’t counted",
    "For 60 fr a stage, a showing can fetch up to 500 people",
  ] {
    expect tab.has_text(css(".help"), rule)
  }

  tab.press("escape")
  expect not tab.is_visible("How to walk a giraffe to Paris")
}

test "the first few moves in README.md give the figures that it says" {
  tab = open_tab("/")
  expect figures(tab)[0] == "20 May" and tab.texts(css("#forecast dd"))[..2] == ["8 sous", "1,750"]
  spend_time(tab, open_gates)
  expect figures(tab)[1] == "700 fr"

  tab.click("Spread the word")
  expect tab.is_checked("The truth") and tab.value("Town") == "avignon"
  expect tab.texts(css(".cost")) == ["75 fr"]
  expect tab.has_text(css("#effect"), "On 25 May she’d find it 16% excited, up from 4%.")
  for label in ["Send the peddler", "Travel", "Fill the cart"] { tab.click(label) }
  spend_time(tab, "To Aix")
  expect figures(tab)[..2] == ["22 May", "465 fr"]

  expect tab.texts(css("#forecast dd"))[..2] == ["13 sous", "892"]
  spend_time(tab, open_gates)
  expect figures(tab)[1] == "1,044 fr"

  tab.click("Travel")
  spend_time(tab, "To Avignon")
  expect (figures(tab)[0], figures(tab)[3]) == ("25 May", "8") and tab.is_visible("Tired")
  expect tab.has_text(css("#audience"), "Avignon is 16% excited")
}

test "starting over asks first" {
  tab = open_after([:show(8)])
  tab.click("Start over")
  tab.click("Keep walking")
  expect figures(tab)[1] == "700 fr"
  tab.click("Start over")
  tab.click("Abandon it")
  expect figures(tab)[..2] == ["20 May", "0 fr"]
}

test "two tabs that play at the same time share one journey" {
  first = open_tab("/")
  second = open_tab("/")
  first.click(open_gates)
  second.click(open_gates)
  wait(2s)
  expect figures(first) == ["22 May", "700 fr", "1 bale", "2", "100%"]
  expect figures(second) == figures(first)
}

test "a save that can't be read gives a new journey" {
  tab = open_after([:show(8)])
  tab.store(:local, "game", `{"seed":1,"moves":[{"show":-5}]}`)
  tab.reload()
  expect figures(tab)[..2] == ["20 May", "0 fr"]
}

test "every tab fits a phone, and the narrowest desk that's beside the map" {
  tab = open_after([:show(8)])
  tab.resize(each(320, 360, 980), 740)
  for name in ["Show her", "Spread the word", "Travel", "Itinerary", "Accounts"] {
    tab.click(name)
    expect not tab.overflows_horizontally(css("html"))
    expect not tab.overflows_horizontally(css("[role=tablist]"))
  }
}

test "on a phone, the card is under the map and adds a stop, and the legend can be read" {
  tab = open_save(`{"seed":1827,"moves":[{"show":8}]}`)
  tab.resize(390, 800)
  (map, card) = (tab.bounding_box(css(".frame")), tab.bounding_box(css("#prospects")))
  expect 0.0 <= card.y - (map.y + map.height) <= 10.0
  expect tab.bounding_box(css(".legend text", text: "The truth")).height >= 14.0
  tab.click("Add stop")
  expect stops(tab) == ["Avignon"] and not tab.overflows_horizontally(css(".timetable"))
}

test "a route that crosses France between each of 23 stops is listed whole, and fits a phone" {
  set_time_limit(120s)
  towns = Town.all.filter(town => town != :paris).sorted_by(town => town.y)
  zigzag = List.filled_by(23, i => towns[if i % 2 == 0 { i / 2 } else { 22 - i / 2 }])
  game = planned(zigzag.map(town => Stop { town, waiting: 7, showings: 3 }))
  tab = open_game(game)
  tab.resize(each(320, 390), 800)
  dates = listed_dates(tab)
  expect stops(tab).size == 23 and not tab.is_visible("Add the stop")
  expect dates.size == game.latest().route().size and dates[dates.size - 1].ends_with("1829, late")
  for box in ["html", ".timetable", ".stops"] { expect not tab.overflows_horizontally(css(box)) }
}

test "random clicking breaks nothing" {
  set_time_limit(120s)
  tab = open_after([:show(8)])
  tab.run_random_steps(120)
}

fn expect_figures_of(tab: BrowserTab, journey: Journey) {
  expect figures(tab) == [
    almanac.date(journey.day),
    "{journey.purse.with_commas()} fr",
    journey.giraffe.hay.with_noun("bale", "bales"),
    "{journey.giraffe.fatigue}",
    "{journey.astonishment()}%",
  ]
}

fn expect_map_of(tab: BrowserTab, journey: Journey) {
  hour = journey.day * 24
  for town in Town.all {
    heard = talk.in_town(journey.rumors, town, hour)
    there = "[cx='{town.x}'][cy='{town.y}']"
    expect (tab.count(css(".excitement.tone-{heard.expects.name}{there}")) == 1)
      == (heard.excitement > 0)
    expect (tab.count(css(".distrust{there}")) == 1) == (heard.distrust > 0)
  }

  legs = journey.rumors.flat_map(rumor => rumor.legs).filter(leg => leg.departs <= hour)
  expect tab.count(css(".courier")) == legs.count(leg => hour < leg.arrives)
  expect tab.count(css(".trail")) == legs.count(leg => hour < leg.arrives + 60)
}

fn expect_roads_of(tab: BrowserTab, journey: Journey) {
  tab.click("Travel")
  open_roads = Town.all.filter(town => journey.allows(:walk(town))).map(town => "To {town.label}")
  expect tab.texts(css("[aria-label^='To ']:not([disabled]) b")).sorted() == open_roads.sorted()
  expect tab.has_text(css(".progress"), "Paris is {distances.stages_to(journey, :paris)} stage")
}

test "all through a random journey, the figures, the map and the roads on offer follow the rules" {
  set_time_limit(120s)
  seed = each(0..6)
  tab = open_after([])
  var game = Game { seed }
  for entries in model.play_both(seed).journal.chunks(12) {
    for entry in entries { game.moves.push(entry.move) }
    save_elsewhere(tab, game)
    journey = game.latest()
    expect_figures_of(tab, journey)
    expect_map_of(tab, journey)
    if journey.allows(:rest(:field)) { expect_roads_of(tab, journey) }
  }
}
