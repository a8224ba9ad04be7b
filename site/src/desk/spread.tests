import test_tabs { BrowserTab, css }
import ../rules/almanac
import ../rules/game { Game }
import ../rules/itinerary { Stop }
import ../rules/journey { Move }
import ../rules/publicity { Commission }
import ../rules/towns { Town }
import ../testing/helpers {
  add_stops, card_date, figures, hint, listed, open_after, open_game, paris_warnings, saved_game,
  stops,
}
import ../testing/journeys { planned, to_aix }

with test_tabs

test "a peddler's cost and effect are shown before he's sent" {
  tab = open_after([:show(8)])
  tab.click("Spread the word")
  tab.click("A tall tale")
  tab.type("Town", "Gap")
  expect tab.count(css(".draft path")) == 2
  expect tab.attribute(css(".drafted rect:nth-of-type(7)"), "height") == "19"
  expect tab.texts(css("#effect")) == [
    "Gap hears on 23 May, and is keenest about 27 May. On 27 May she’d find it 32% excited, up from 0%.",
  ]
  expect tab.is_visible("Excites up to 32%") and tab.texts(css(".cost")) == ["100 fr"]
  expect tab.is_checked("A tall tale") and tab.texts(css(".press strong")) == ["Colossal!"]
  expect hint(tab, "Send the peddler")
    == "He tells each town on his way, at 2 stages a day to her one."
  tab.click("Send the peddler")
  expect figures(tab)[1] == "600 fr"
  expect tab.texts(css("#effect")) == ["Gap hears on 23 May, and is keenest about 27 May."]
}

test "a town is keenest on the rumor's strongest morning, or on the earlier of two" {
  (carrier, town, date) = each(
    ("Peddler", "Aix", "25 May"),
    ("Peddler", "Arles", "25 May"),
    ("Peddler", "Avignon", "26 May"),
    ("Handbills", "Arles", "25 May"),
    ("Handbills", "Aix", "24 May"),
  )

  tab = open_after([])
  for choice in ["Spread the word", carrier, "Look at {town}"] { tab.click(choice) }
  expect tab.has_text(css("#effect"), "and is keenest about {date}.")
}

test "a double click sends one rumor" {
  tab = open_after([:show(8)])
  tab.click("Spread the word")
  tab.double_click("Send the peddler")
  expect figures(tab)[1] == "625 fr"
  expect hint(tab, "Send the peddler") == "That’s on its way."
}

test "the page warns of a rumor that will reach Paris" {
  tab = open_after([:show(8)])
  tab.click("Spread the word")
  tab.click("Handbills")
  tab.click("Look at Lyon")
  expect tab.texts(css("#effect")) == ["This won’t reach Lyon."]
  expect hint(tab, "Print the handbills") == "They go 6 stages down every road, at 3 stages a day."

  // The mail takes 3 days to her 36. That costs 2 points at once, and 2 for each day between.
  tab.click("Gazette")
  expect tab.texts(css("#effect strong")) == ["Paris will lose about 68 points of astonishment."]
}

test "there's no printer in a small town" {
  tab = open_after([:show(8), :walk(:aix)])
  tab.click("Spread the word")
  tab.click("Handbills")
  expect tab.is_disabled("Print the handbills")
  expect hint(tab, "Print the handbills") == "Only a city has a printer."
  expect tab.attribute("Print the handbills", "aria-description")
    == "350 francs. Only a city has a printer."
}

test "a rumor's effect is added to that of the news that's already on its way" {
  tab = open_after([:show(8), :hire(Commission { medium: :peddler(:gap), tale: :tall })])
  for choice in ["Spread the word", "Handbills", "Look at Gap"] { tab.click(choice) }

  // The handbills' 28% will have been fading for 16 hours, which leaves 25%.
  expect tab.texts(css("#effect")) == [
    "Gap hears on 22 May, and is keenest about 26 May. On 27 May she’d find it 57% excited, up from 32%.",
  ]
  expect tab.attribute(css(".drafted rect:nth-of-type(7)"), "height") == "34"
}

test "Paris isn't said to lose more astonishment than it has left" {
  var moves: List<Move> = [:show(8), :hire(Commission { medium: :gazette, tale: :monstrous })]
  moves.grow_by(3, :rest(:field))
  tab = open_after(moves)
  for choice in ["Spread the word", "Gazette", "A monstrous lie"] { tab.click(choice) }
  expect tab.texts(css("#effect strong")) == ["Paris will lose about 78 points of astonishment."]
}

test "a warning about Paris can be for more than will be left to lose" {
  gazette = Move.hire(Commission { medium: :gazette, tale: :plain })
  tab = open_after([:show(8), gazette, :walk(:aix), :show(13)])
  expect listed(tab).last() == ("Paris 30 June", "0% excited, 24% astonished")
  tab.click("Spread the word")
  tab.type("Town", "Paris")
  expect paris_warnings(tab) == ["Paris will lose about 60 points of astonishment."]
  tab.click("Send the peddler")
  expect listed(tab).last() == ("Paris 30 June", "0% excited, 0% astonished")
}

test "a rumor's forecast is for the morning when her waiting is over, as the list's is" {
  tab = open_after([:show(8), :buy_hay(8)])
  add_stops(tab, ["Aix"])
  tab.type("Waiting in Aix", "Wait 2 days")
  for choice in ["Spread the word", "Look at Aix"] { tab.click(choice) }

  // The peddler's 20% will have been building for 60 of its 96 hours.
  expect tab.has_text(
    css("#effect"),
    "She’d come on 22 May and wait, and on 24 May she’d find it 53% excited, up from 41%.",
  )
  tab.click("Send the peddler")
  expect listed(tab)[0] == ("Aix 22 May", "53% excited on 24 May")
}

// She has come to Aix, a stop with 4 days of waiting, and has rested for this many.
fn waiting_in_aix(rests: Int) -> Game {
  moves = to_aix + List.filled(rests, Move.rest(:field))
  planned([Stop { town: :aix, waiting: 4 }], moves)
}

// What the rumor that's being composed would do for her in a town, after the news of its timing.
fn gain_in(tab: BrowserTab, town: Str) -> Text {
  tab.click("Spread the word")
  tab.type("Town", town)
  tab.texts(css("#effect")).join("").cut_text(". ").1 else ""
}

test "a rumor for the stop that she's in is forecast for the end of the waiting that's left" {
  (rests, gain) = each(
    (0, "On 26 May she’d find it 52% excited, up from 32%."),
    (1, "On 26 May she’d find it 47% excited, up from 32%."),
    (4, "On 26 May she’d find it 32% excited, either way."),
    (5, "On 27 May she’d find it 24% excited, either way."),
  )

  tab = open_game(waiting_in_aix(rests))
  expect gain_in(tab, "Aix") == gain and card_date(tab, "Aix") == "She’s here"
}

test "the town that she's in is forecast for today once it's no longer a stop" {
  tab = open_game(waiting_in_aix(0))
  for label in ["Itinerary", "Remove Aix"] { tab.click(label) }
  expect gain_in(tab, "Aix") == "On 22 May she’d find it 50% excited, either way."
}

test "a peddler can follow her route, and later changes to the stops don't affect him" {
  tab = open_after([:show(8)])
  add_stops(tab, ["Gap", "Avignon"])
  expect tab.texts(css(".timetable td > b"))[..4] == ["Aix", "Gap", "Aix", "Avignon"]
  tab.click("Spread the word")
  expect tab.is_checked("By the shortest route") and tab.texts(css(".cost")) == ["75 fr"]
  expect tab.has_text(css("#effect"), "Avignon hears on 22 May,")
  expect tab.texts(css(".ways small")) == ["75 fr", "225 fr"]
  tab.click("Along her route")
  expect tab.texts(css(".cost")) == ["225 fr"] and tab.count(css(".draft path")) == 4
  expect tab.has_text(css("#effect"), "Avignon hears on 25 May, and is keenest about 30 May.")
  for label in ["Send the peddler", "Itinerary", "Clear the stops"] { tab.click(label) }
  tab.reload()
  expect figures(tab)[1] == "475 fr"

  news = saved_game(tab).latest().rumors[2]
  expect [Town.aix, :gap, :avignon]
      .filter_map(town => news.arrival(town))
      .map(hour => almanac.date(hour / 24))
    == ["21 May", "23 May", "25 May"]
  tab.click("Take it back")
  expect figures(tab)[1] == "700 fr" and stops(tab) == []
}

test "only a peddler who's bound for a town ahead can go along her route" {
  tab = open_after([:show(8)])
  add_stops(tab, ["Gap", "Marseille"])
  for choice in ["Spread the word", "Look at Arles", "Along her route"] { tab.click(choice) }
  expect tab.texts(css(".cost")) == ["250 fr"]
  (choice, cost) =
    each(("Look at Toulon", "50 fr"), ("Look at Marseille", "25 fr"), ("Gazette", "600 fr"))
  tab.press_in(choice, "space")
  expect not tab.is_visible("Along her route") and tab.texts(css(".cost")) == [cost]
}
