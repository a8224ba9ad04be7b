// What "Show her" says of Paris's astonishment, and of being late.
import test_tabs { css }
import ../rules/journey { Move }
import ../rules/publicity { Commission }
import ../rules/rumor { Tale }
import ../rules/towns { Town }
import ../testing/helpers {
  add_stops, figures, forecast_at, hint, late_warnings, open_after, open_gates, paris_warnings,
  progress, spend_time,
}
import ../testing/journeys { in_fontainebleau_on, lying_to_marseille, rested_in_fontainebleau }

with test_tabs

test "a showing warns of what its news will cost in Paris, and it costs that" {
  (tale, price, mood, points, astonishment) = each(
    (Tale.monstrous, "20", "Rioting", 26, "74%"),
    (Tale.monstrous, "10", "Angry", 16, "84%"),
    (Tale.plain, "10", "Delighted", 2, "98%"),
  )

  tab = open_after(rested_in_fontainebleau(told: tale))
  expect figures(tab)[2..] == ["10 bales", "0", "100%"]
  tab.type("Admission", price)
  expect tab.texts(css("#forecast dd"))[2] == mood
  expect paris_warnings(tab) == ["Paris will lose about {points} points of astonishment."]
  spend_time(tab, open_gates)
  tab.click("Travel")
  spend_time(tab, "To Paris")
  expect figures(tab)[4] == astonishment and paris_warnings(tab) == []
}

test "the warning about Paris goes when the price leaves the crowd doubtful or small" {
  tab = open_after(rested_in_fontainebleau(told: :monstrous))
  for (price, crowd, warnings) in [("1", "1,480", 0), ("27", "313", 1), ("28", "269", 0)] {
    tab.type("Admission", price)
    expect (tab.texts(css("#forecast dd"))[1], paris_warnings(tab).size) == (crowd, warnings)
  }
}

test "a riot far from Paris says how far it will be heard, and no more" {
  tab = open_after(lying_to_marseille)
  expect hint(tab, open_gates).contains("10 stages") and paris_warnings(tab) == []
}

test "a showing warns that she'd be late, even if she is already, and can still be held" {
  (july, warnings, pace) = each(
    (12, "", "about 14 July."),
    (13, "After this showing she’d be about 1 day late.", "about 15 July."),
    (14, "After this showing she’d be about 2 days late.", "1 day late!"),
  )

  tab = open_after(in_fontainebleau_on(july))
  expect late_warnings(tab).join("") == warnings and tab.is_enabled(open_gates)
  expect progress(tab).ends_with(pace)
}

test "the warning of being late counts the stop's showings that would be left" {
  tab = open_after(in_fontainebleau_on(12))
  add_stops(tab, ["Fontainebleau"])
  tab.click("Show her")
  expect late_warnings(tab) == []
  tab.click("Itinerary")
  tab.type("Showings in Fontainebleau", "2 showings")
  tab.click("Show her")
  expect late_warnings(tab) == ["After this showing she’d be about 1 day late."]
}

test "a showing on 14 July ends the journey, so its warning of being late counts no stops" {
  (july, in_travel, after_showing) = each((13, 5, 7), (14, 6, 2))
  tab = open_after(in_fontainebleau_on(july))
  add_stops(tab, ["Orléans"])
  expect progress(tab).ends_with("she’ll be {in_travel} days late!")
  tab.click("Show her")
  expect late_warnings(tab) == ["After this showing she’d be about {after_showing} days late."]
}

test "her debut on 15 July has no warning of being late" {
  tab = open_after(in_fontainebleau_on(13) + [Move.walk(:paris)])
  expect figures(tab)[0] == "15 July" and tab.is_enabled("Present her to Paris")
  expect late_warnings(tab) == []
}

test "a riot's fatigue can make her late where an angry crowd's wouldn't" {
  lie = Move.hire(Commission { medium: :handbills, tale: :monstrous })
  rest = Move.rest(:field)
  tab = open_after(
    [Move.show(12)] + List.filled(14, rest) + [lie] + List.filled(4, rest) + [Move.buy_hay(8)]
  )
  expect figures(tab)[0] == "8 June" and progress(tab).ends_with("about 15 July.")
  tab.click("Show her")
  expect forecast_at(tab, 7)[..2] == ["739", "Angry"] and late_warnings(tab) == []
  expect forecast_at(tab, 8)[..2] == ["560", "Rioting"]
  expect late_warnings(tab) == ["After this showing she’d be about 1 day late."]
  spend_time(tab, open_gates)
  expect progress(tab).ends_with("she’ll be 1 day late!")
}

test "a showing keeps both its warnings while its wagons can't be afforded" {
  tab = open_after(rested_in_fontainebleau(told: :monstrous) + [Move.show(28)])
  add_stops(tab, ["Marseille"])
  for label in ["Show her", "Orléans"] { tab.click(label) }
  warnings = tab.texts(css(".panel strong"))
  tab.click("Spread the word")
  tab.type("Town", "Le Puy")
  for label in ["Send the peddler", "Show her"] { tab.click(label) }
  expect tab.is_disabled(open_gates) and warnings.size == 2
  expect tab.texts(css(".panel strong")) == warnings
}
