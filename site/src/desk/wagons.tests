// Sending wagons from "Show her".
import test_tabs { BrowserTab, css, role }
import ../rules/journey { Move }
import ../rules/publicity { Commission }
import ../rules/rumor { Courier }
import ../rules/towns { Town }
import ../testing/helpers {
  add_stops, figures, forecast_at, hint, open_after, open_gates, open_save, open_with_wagons_chosen,
  saved_game, spend_time, wagons_listed,
}
import ../testing/journeys { moves_of, quietly_to, to_aix }

with test_tabs

fn caption(tab: BrowserTab) -> Text { tab.texts(css("figcaption p")).join("") }

fn latest_rumor(tab: BrowserTab) -> (Courier, Town) {
  rumor = saved_game(tab).latest().rumors.last() else panic("there are no rumors")
  (rumor.courier, rumor.origin)
}

test "on the first day, wagons are listed with their costs, and none can be afforded" {
  tab = open_after([])
  expect wagons_listed(tab) == ["No wagons", "Aix", "Arles", "Toulon"]
  expect tab.texts(css("#wagons small"))
    == ["Free", "Can’t afford 60 fr", "Can’t afford 120 fr", "Can’t afford 120 fr"]
  expect wagons_listed(tab).map(label => tab.is_disabled(label)) == [false, true, true, true]
  expect tab.is_checked("No wagons") and forecast_at(tab, 8) == ["1,750", "Delighted", "700 fr"]
}

test "a showing with wagons earns what was forecast, counts once for the stop, and is saved" {
  tab = open_after(to_aix[..2])
  add_stops(tab, ["Aix"])
  tab.type("Showings in Aix", "2")
  tab.click("Travel")
  spend_time(tab, "To Aix")
  expect figures(tab)[1] == "540 fr" and forecast_at(tab, 10) == ["1,076", "Delighted", "538 fr"]
  expect tab.texts(css("#wagons small")) == ["Free", "60 fr", "120 fr", "120 fr"]
  tab.click("Toulon")
  expect tab.texts(css("#forecast dt")) == ["Admission", "Crowd", "By wagon", "Mood", "You keep"]
  expect forecast_at(tab, 10) == ["1,576", "500", "Delighted", "668 fr"]
  expect tab.texts(css(".move .cost")) == ["120 fr"]

  spend_time(tab, open_gates)
  told = "1,576 paid 10 sous in Aix, and were delighted. By wagon, 500 came from Toulon."
  expect figures(tab)[..2] == ["23 May", "1,208 fr"] and caption(tab) == told
  expect tab.is_checked("No wagons") and not tab.is_checked("Toulon")
  expect tab.texts(css(".move .cost")) == [] and tab.is_focused(open_gates)
  tab.click("Itinerary")
  expect tab.value("Showings in Aix") == "1"

  tab.reload()
  tab.click("Accounts")
  expect figures(tab)[1] == "1,208 fr" and tab.texts(css("td span"))[0] == told
}

test "a save with both kinds of showing opens, and is written back in the same form" {
  moves = `{"show":8},{"buy_hay":8},{"walk":"aix"},{"show_with_wagons":[10,"toulon"]},`
    + `{"walk":"toulon"},{"walk":"toulon"}`
  tab = open_save(`{"seed":1827,"moves":[` + moves + `]}`)
  expect figures(tab)[..2] == ["25 May", "1,208 fr"] and tab.count(role(:alert)) == 0
  expect tab.has_text(css("#audience"), "Toulon is")
  expect tab.has_text(css("#audience"), " 500 have paid already")
  expect forecast_at(tab, 10)[0] == "220"
  spend_time(tab, open_gates)
  expect figures(tab)[1] == "1,318 fr"
  expect tab.stored(:local, "game")
    == `{"seed":1827,"moves":[` + moves + `,{"show":10}],"itinerary":{"stops":[]}}`
}

test "the wagons are paid for even if they come back empty, and that can be a loss" {
  tab = open_after(to_aix)
  tab.click("Toulon")
  expect forecast_at(tab, 13) == ["1,325", "450", "Delighted", "741 fr"]
  expect forecast_at(tab, 22) == ["269", "0", "Delighted", "175 fr"]
  expect hint(tab, open_gates)
    == "The wagons would come back empty. So few will make no news. Fatigue +1."
  expect tab.count(css(".loss")) == 0
  expect forecast_at(tab, 26) == ["0", "0", "–", "-120 fr"] and tab.count(css(".loss")) == 1
  expect hint(tab, open_gates)
    == "The wagons would come back empty. Nobody new would come at this price."
  spend_time(tab, open_gates)
  expect figures(tab)[1] == "420 fr"
  expect caption(tab) == "Nobody in Aix came. The wagons came back empty from Toulon."
}

test "the chart counts the wagons, and hangs a loss below its line" {
  tab = open_after(to_aix)
  expect tab.count(css(".booth path")) == 0
  tab.click("Toulon")

  // It spans from a loss of 120 fr to the 745 fr that 12 sous would leave.
  expect tab.attribute(css(".booth path"), "d") == "M0 88h260"
  for (price, kept, y, height) in [(12, "745 fr", "1", "88"), (26, "-120 fr", "87", "15")] {
    expect forecast_at(tab, price)[3] == kept
    expect ["y", "height"].map(name => tab.attribute(css("rect.chosen"), name) else "")
      == [y, height]
  }
}

test "passengers who were lied to anger the whole crowd, unless none of them come" {
  lie = Move.hire(Commission { medium: :peddler(:toulon), tale: :monstrous })
  tab = open_after([:show(8), :buy_hay(8), lie, :walk(:aix), :rest(:field), :rest(:field)])
  expect forecast_at(tab, 10) == ["883", "Delighted", "441 fr"]
  expect tab.count(css("rect.mood-rioting")) == 0
  tab.click("Toulon")
  expect forecast_at(tab, 13)[2..] == ["Rioting", "355 fr"]
  expect tab.count(css("rect.chosen.mood-rioting")) == 1
  expect forecast_at(tab, 22) == ["220", "0", "Delighted", "122 fr"]
  expect forecast_at(tab, 10) == ["1,383", "500", "Angry", "468 fr"]
  expect hint(tab, open_gates)
    == "They’ll take 103 fr back. Angry letters will go 6 stages down every road. Fatigue +2."
  expect figures(tab)[1..4] == ["490 fr", "7 bales", "0"]
  spend_time(tab, open_gates)
  expect figures(tab)[1..4] == ["958 fr", "6 bales", "2"]
  expect latest_rumor(tab) == (Courier.grumblers, Town.aix)
}

test "her last 60 fr send wagons whose passengers make the crowd large enough for news" {
  gazette = Move.hire(Commission { medium: :gazette, tale: :plain })
  tab = open_after([:show(8), :buy_hay(2), gazette, :walk(:arles)])
  expect figures(tab)[1] == "60 fr" and tab.is_disabled("Marseille")
  expect forecast_at(tab, 10)[0] == "280"
  expect hint(tab, open_gates) == "So few will make no news. Fatigue +1."
  tab.click("Nîmes")
  expect forecast_at(tab, 10) == ["780", "500", "Delighted", "330 fr"]
  expect hint(tab, open_gates) == "Their praise will go 3 stages down every road. Fatigue +1."
  spend_time(tab, open_gates)
  expect figures(tab)[1] == "390 fr" and latest_rumor(tab) == (Courier.admirers, Town.arles)
}

test "the rain keeps some of the wagons' passengers at home" {
  tab = open_after(to_aix + [Move.walk(:avignon)] + List.filled(8, Move.rest(:field)))
  expect figures(tab)[0] == "1 June" and tab.has_text(css("#audience"), "The rain")
  tab.click("Nîmes")
  expect forecast_at(tab, 10) == ["250", "130", "Delighted", "65 fr"]
}

test "the price stops at her own town's top price, even though passengers would pay more" {
  tab = open_after([:show(8), :rest(:field)])
  tab.click("Aix")
  expect tab.attribute("Admission", "max") == "16"
  expect forecast_at(tab, 16) == ["500", "500", "Delighted", "340 fr"]
  expect hint(tab, open_gates).starts_with("Their praise will go 3 stages")
}

test "wagons only take short roads, and Paris has no part in them" {
  (town, listed) = each(
    (Town.lyon, "No wagons, Saint-Étienne, Roanne"),
    (Town.fontainebleau, "No wagons, Orléans"),
    (Town.paris, ""),
  )

  tab = open_after(moves_of(quietly_to(town)))
  expect tab.has_text(css("#audience"), town.label) and wagons_listed(tab).join(", ") == listed
}

test "wagons can be chosen on a phone with no sideways scrolling" {
  tab = open_after(each(to_aix, moves_of(quietly_to(:lyon))))
  tab.resize(each(320, 390), 800)
  for label in wagons_listed(tab).reversed() {
    tab.click(label)
    expect tab.is_checked(label)
    for box in ["html", "#wagons"] { expect not tab.overflows_horizontally(css(box)) }
  }
}

test "wagons that can no longer be afforded stay chosen, and keep the gates shut" {
  tab = open_with_wagons_chosen()
  tab.click("Spread the word")
  tab.type("Town", "Paris")
  for label in ["Send the peddler", "Show her"] { tab.click(label) }
  expect figures(tab)[1] == "90 fr" and tab.is_checked("Toulon")
  expect tab.is_disabled(open_gates) and hint(tab, open_gates) == "You can’t afford the wagons."
  (label, kept) = each(("Take it back", "668 fr"), ("No wagons", "538 fr"))
  tab.click(label)
  expect tab.is_enabled(open_gates) and tab.texts(css("#forecast dd")).last() == kept
}

test "a player at the keyboard can call off wagons that can no longer be afforded" {
  tab = open_with_wagons_chosen()
  tab.click("Spread the word")
  tab.type("Town", "Paris")
  for label in ["Send the peddler", "Show her"] { tab.click(label) }
  tab.focus("Admission")
  for key in ["shift+tab", "left", "left"] { tab.press(key) }
  expect tab.is_checked("No wagons") and tab.is_disabled("Toulon") and tab.is_enabled(open_gates)
}
