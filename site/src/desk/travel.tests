import test_tabs { css, wait }
import ../rules/journey { Move }
import ../testing/helpers {
  add_stops, card_date, figures, hint, late_warnings, listed_dates, open_after, progress,
  rain_notes, spend_time,
}
import ../testing/journeys { in_fontainebleau_on }

with test_tabs

test "a walk passes a day at a time" {
  tab = open_after([])
  tab.click("Travel")
  expect figures(tab) == ["20 May", "0 fr", "3 bales", "0", "100%"]
  tab.click("To Arles")
  wait(1.2s)
  expect figures(tab) == ["21 May", "0 fr", "2 bales", "2", "100%"]
  expect tab.is_disabled("Open field")
  wait(1s)
  expect figures(tab) == ["22 May", "0 fr", "1 bale", "4", "100%"]
  expect tab.attribute(css(".procession"), "transform") == "translate(436.0 746.0)"
}

test "she stops where the page said that she would, and goes on after a rest" {
  tab = open_after([:walk(:aix)])
  tab.click("Travel")
  expect hint(tab, "To Gap") == "3 days, steep. She’ll tire after 2. Not enough hay!"
  expect hint(tab, "To Avignon") == "2 days."
  spend_time(tab, "To Gap")
  expect tab.is_disabled("To Gap")
  expect hint(tab, "To Gap") == "She’s tired, and won’t take another step."
  expect hint(tab, "Open field") == "Fatigue 8 → 6"
  spend_time(tab, "Open field")
  expect figures(tab) == ["24 May", "0 fr", "0 bales", "6", "100%"]
  expect hint(tab, "To Gap") == "1 day, steep. Not enough hay!"
}

test "partway along a road, the stages left and her dates count from where she is" {
  tab = open_after([:walk(:aix), :walk(:gap)])
  expect figures(tab)[0] == "23 May"
  expect progress(tab) == "Paris is 17 stages away. At her usual pace she’d be there about 29 June."
  expect rain_notes(tab)[0] == "Rain after 29 May isn’t counted, and may delay her."
  expect listed_dates(tab)[..2] == ["Gap 25 May", "Grenoble 30 May"]
  expect card_date(tab, "Aix") == "She’d come about 1 June"
}

test "the warning about hay counts the rest that she'll need on the way" {
  tab = open_after([:show(8), :buy_hay(2), :walk(:aix)])
  tab.click("Travel")
  expect figures(tab)[2] == "3 bales"
  expect hint(tab, "To Gap") == "3 days, steep. She’ll tire after 2. Not enough hay!"
  tab.click("A bale of hay")
  expect hint(tab, "To Gap") == "3 days, steep. She’ll tire after 2."
}

test "the warning about hay doesn't count rain that isn't shown yet" {
  to_chalon: List<Move> = [
    :show(8), :buy_hay(3), :walk(:aix), :buy_hay(1), :walk(:avignon), :buy_hay(2), :walk(:valence),
    :rest(:field), :walk(:valence), :rest(:field), :walk(:valence), :buy_hay(5), :walk(:lyon),
    :rest(:field), :walk(:lyon), :buy_hay(4), :rest(:field), :walk(:chalon), :rest(:field),
    :walk(:chalon), :buy_hay(8),
  ]

  // The shown rain makes the road take nine days. More will come on 14 June, and make it ten.
  tab = open_after(to_chalon, seed: 15)
  tab.click("Travel")
  expect figures(tab)[2..4] == ["8 bales", "7"]
  expect tab.texts(css(".weather li")).last() == "13 June"
  expect hint(tab, "To Auxerre") == "4 days, steep. She’ll tire after 1. Not enough hay!"
  tab.click("A bale of hay")
  expect hint(tab, "To Auxerre") == "4 days, steep. She’ll tire after 1."
}

test "hay, a coat and a stable cost what their buttons say" {
  tab = open_after([:show(8)])
  tab.click("Travel")
  expect tab.texts(css(".cost")) == ["120 fr", "300 fr", "20 fr", "160 fr", "140 fr"]
  expect hint(tab, "Fill the cart") == "There’s room for 8 bales."
  tab.click("Fill the cart")
  tab.click("A raincoat")
  expect tab.is_disabled("A bale of hay") and tab.is_disabled("A raincoat")
  spend_time(tab, "Inn stable")
  expect figures(tab) == ["22 May", "280 fr", "9 bales", "0", "100%"]
}

test "a double click spends one day, and a reload in the middle of it loses nothing" {
  tab = open_after([])
  tab.click("Travel")
  tab.double_click("Open field")
  tab.reload()
  expect figures(tab)[0] == "21 May"
}

test "the forecast shows the wet days, and the page warns of being late" {
  tab = open_after([Move.show(8)] + List.filled(16, Move.rest(:field)))
  tab.click("Travel")
  expect tab.texts(css(".weather .rain")) == ["8 June", "9 June", "11 June"]
  expect tab.count(css(".rain [aria-label=Rain]")) == 3 and tab.count(css("[aria-label=Fine]")) == 4
  expect tab.is_visible("Paris is 18 stages away. At her usual pace she’d be there about 13 July.")
  tab.click("Fill the cart")
  tab.click("A raincoat")
  expect tab.is_visible("Paris is 18 stages away. At her usual pace she’d be there about 11 July.")
  for _ in 0..4 { spend_time(tab, "Open field") }
  expect tab.is_visible("Paris is 18 stages away. At her usual pace she’d be there about 15 July.")
  spend_time(tab, "Open field")
  expect tab.is_visible("Paris is 18 stages away. At her usual pace she’ll be 1 day late!")
}

test "the date for Paris doesn't count rain that isn't shown yet" {
  tab = open_after([])
  tab.click("Travel")
  expect tab.is_visible("Paris is 18 stages away. At her usual pace she’d be there about 24 June.")
}

test "Travel and the itinerary name the day after which her date for Paris leaves out rain" {
  dawdling = [Move.show(8)] + List.filled(18, Move.rest(:field)) + [Move.buy_hay(10)]
  (moves, date, last_shown) =
    each((List<Move>(), "24 June", "26 May"), (dawdling, "15 July", "14 June"))

  tab = open_after(moves)
  expect tab.value("Admission") == "8" and late_warnings(tab) == []
  expect progress(tab).ends_with("about {date}.") and listed_dates(tab).last() == "Paris {date}"
  note = "Rain after {last_shown} isn’t counted, and may delay her."
  expect rain_notes(tab) == [note, note]
}

test "nothing is said of later rain once her date for Paris is among the days shown" {
  tab = open_after(in_fontainebleau_on(13))
  expect progress(tab).ends_with("about 15 July.") and rain_notes(tab) == ["", ""]
}

test "a wet field does her less good until she has a coat, which then wears" {
  tab = open_after(
    [Move.show(8)]
      + List.filled(7, Move.rest(:field))
      + [Move.walk(:arles), :rest(:field), :rest(:field)]
  )
  tab.click("Travel")
  tab.click("A bale of hay")
  expect hint(tab, "Open field") == "Fatigue 4 → 2" and hint(tab, "Inn stable") == "Fatigue 4 → 0"
  tab.click("A raincoat")
  expect hint(tab, "Open field") == "Fatigue 4 → 0"
  spend_time(tab, "Open field")
  expect hint(tab, "A raincoat") == "Hers has 3 days of rain left in it."
}

test "the next road of her route is marked" {
  tab = open_after([])
  marked = css(".move:has(.on-route) b")
  tab.click("Travel")
  expect tab.texts(marked) == ["To Arles"]
  add_stops(tab, ["Lyon", "Dijon"])
  tab.click("Travel")
  expect tab.texts(marked) == ["To Aix"]
  expect tab.attribute("To Aix", "aria-description") == "Her route. 1 day."
  tab.reload()
  tab.click("Travel")
  expect tab.texts(marked) == ["To Aix"]
}
