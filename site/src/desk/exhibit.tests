import random
import test_tabs { BrowserTab, css }
import ../rules/game { Game }
import ../rules/journey { Move }
import ../rules/publicity { Commission }
import ../rules/rumor { Courier, Tale }
import ../rules/towns { Town }
import ../testing/helpers {
  add_stops, figures, hint, late_warnings, open_after, paris_warnings, progress, save_elsewhere,
  saved_game, spend_time,
}
import ../testing/journeys {
  in_fontainebleau_on, lying_to_marseille, moves_of, quietly_to, rested_in_fontainebleau, to_aix,
}

with test_tabs

const open_gates = "Open the gates for a day"

test "a showing earns what was forecast" {
  tab = open_after([])
  expect tab.texts(css("#forecast dd")) == ["8 sous", "1,750", "Delighted", "700 fr"]
  expect tab.attribute(css("rect.chosen"), "height") == "102"
  tab.type("Admission", "12")
  expect tab.texts(css("#forecast dd")) == ["12 sous", "875", "Delighted", "525 fr"]
  expect tab.attribute(css("rect.chosen"), "height") == "77"
  spend_time(tab, open_gates)
  expect figures(tab) == ["21 May", "525 fr", "2 bales", "1", "100%"]
}

test "only a lower price brings anyone on the second day" {
  tab = open_after([:show(8)])
  expect tab.texts(css("#audience")) == [
    "Marseille is 43% excited, and expects a giraffe. 1,750 have paid already, and won’t again.",
  ]
  expect hint(tab, open_gates) == "Nobody new would come at this price."

  // Of the 3,010 who are interested, 2,257 would pay 4 sous.
  tab.type("Admission", "4")
  expect tab.texts(css("#forecast dd")) == ["4 sous", "507", "Delighted", "101 fr"]
}

test "a riot is forecast, with what it will cost" {
  tab = open_after(lying_to_marseille)

  // The crew's 31%, the admirers' 4% and the handbills' 32% interest 4,550. Half would pay, and 875
  // already have.
  expect tab.texts(css("#forecast dd")) == ["8 sous", "1,400", "Rioting", "336 fr"]

  // The riot tires her by 4, and the empty cart by 2 more.
  expect hint(tab, open_gates)
    == "They’ll take 224 fr back. Reports of a riot will go 10 stages down every road. Fatigue +6."

  // Up to 7 sous they'd only be angry, and from 13 nobody new would come.
  expect tab.count(css("rect.mood-angry")) == 7 and tab.count(css("rect.mood-rioting")) == 5
}

test "each town starts at its own price, and there's no showing on the road" {
  tab = open_after([])
  tab.click("Travel")
  spend_time(tab, "To Aix")
  expect tab.value("Admission") == "13" and tab.attribute("Admission", "max") == "26"
  tab.click("Travel")
  spend_time(tab, "To Gap")
  expect tab.is_disabled("Show her")
}

test "the chart shows what's kept after refunds, and a bar picks its price" {
  tab = open_after(lying_to_marseille)

  // The riot's 336 fr is 66% of the 502 fr that an angry crowd would leave.
  expect ["x", "y", "height"].map(name => tab.attribute(css("rect.chosen"), name) else "")
    == ["71", "34", "68"]
  tab.click(css(".booth rect:nth-of-type(6)"))
  expect tab.texts(css("#forecast dd")) == ["6 sous", "1,968", "Angry", "502 fr"]
  expect hint(tab, open_gates)
    == "They’ll take 88 fr back. Angry letters will go 6 stages down every road. Fatigue +4."
}

test "the page says whether a crowd is large enough to make news" {
  tab = open_after([:show(8)])
  tab.type("Admission", "5")
  expect tab.texts(css("#forecast dd"))[1] == "319"
  expect hint(tab, open_gates) == "Their praise will go 3 stages down every road. Fatigue +1."
  tab.type("Admission", "6")
  expect hint(tab, open_gates) == "So few will make no news. Fatigue +1."
}

test "the audience is described by today's weather, and by the tale that it has heard" {
  tall_tale = Move.hire(Commission { medium: :peddler(:aix), tale: :tall })
  rests = List.filled(4, Move.rest(:field))

  // This is the last day of a wet spell, and the peak of the peddler's tale.
  tab = open_after([Move.show(8)] + rests + rests + [tall_tale] + rests)
  expect tab.texts(css("#audience")) == [
    "Marseille is 32% excited, and expects a giant. The rain will keep a third at home. "
      + "1,750 have paid already, and won’t again.",
  ]
}

test "the fatigue that's forecast counts a day without hay" {
  tab = open_after([:walk(:aix), :walk(:avignon)])
  expect figures(tab)[2..4] == ["0 bales", "6"]
  expect hint(tab, open_gates) == "So few will make no news. Fatigue +3."
  spend_time(tab, open_gates)
  expect figures(tab)[3] == "9"
}

test "a showing warns of what its news will cost in Paris, and it costs that" {
  (tale, price, mood, points, astonishment) = each(
    (Tale.monstrous, "20", "Rioting", 26, "74%"),
    (Tale.monstrous, "10", "Angry", 16, "84%"),
    (Tale.plain, "10", "Delighted", 2, "98%"),
  )

  tab = open_after(rested_in_fontainebleau(told: tale))
  expect figures(tab)[2..] == ["10 bales", "0", "100%"]
  tab.type("Admission", price)
  expect tab.texts(css("#forecast dd"))[2] == mood
  expect paris_warnings(tab) == ["Paris will lose about {points} points of astonishment."]
  spend_time(tab, open_gates)
  tab.click("Travel")
  spend_time(tab, "To Paris")
  expect figures(tab)[4] == astonishment and paris_warnings(tab) == []
}

test "the warning about Paris goes when the price leaves the crowd doubtful or small" {
  tab = open_after(rested_in_fontainebleau(told: :monstrous))
  for (price, crowd, warnings) in [("1", "1,480", 0), ("27", "313", 1), ("28", "269", 0)] {
    tab.type("Admission", price)
    expect (tab.texts(css("#forecast dd"))[1], paris_warnings(tab).size) == (crowd, warnings)
  }
}

test "a riot far from Paris says how far it will be heard, and no more" {
  tab = open_after(lying_to_marseille)
  expect hint(tab, open_gates).contains("10 stages") and paris_warnings(tab) == []
}

test "a showing warns that she'd be late, even if she is already, and can still be held" {
  (july, warnings, pace) = each(
    (12, "", "about 14 July."),
    (13, "After this showing she’d be about 1 day late.", "about 15 July."),
    (14, "After this showing she’d be about 2 days late.", "1 day late!"),
  )

  tab = open_after(in_fontainebleau_on(july))
  expect late_warnings(tab).join("") == warnings and tab.is_enabled(open_gates)
  expect progress(tab).ends_with(pace)
}

test "the warning of being late counts the stop's showings that would be left" {
  tab = open_after(in_fontainebleau_on(12))
  add_stops(tab, ["Fontainebleau"])
  tab.click("Show her")
  expect late_warnings(tab) == []
  tab.click("Itinerary")
  tab.type("Showings in Fontainebleau", "2 showings")
  tab.click("Show her")
  expect late_warnings(tab) == ["After this showing she’d be about 1 day late."]
}

test "her debut on 15 July has no warning of being late" {
  tab = open_after(in_fontainebleau_on(13) + [Move.walk(:paris)])
  expect figures(tab)[0] == "15 July" and tab.is_enabled("Present her to Paris")
  expect late_warnings(tab) == []
}

test "a riot's fatigue can make her late where an angry crowd's wouldn't" {
  lie = Move.hire(Commission { medium: :handbills, tale: :monstrous })
  rest = Move.rest(:field)
  tab = open_after(
    [Move.show(12)] + List.filled(14, rest) + [lie] + List.filled(4, rest) + [Move.buy_hay(8)]
  )
  expect figures(tab)[0] == "8 June" and progress(tab).ends_with("about 15 July.")
  tab.click("Show her")
  expect forecast_at(tab, 7)[..2] == ["739", "Angry"] and late_warnings(tab) == []
  expect forecast_at(tab, 8)[..2] == ["560", "Rioting"]
  expect late_warnings(tab) == ["After this showing she’d be about 1 day late."]
  spend_time(tab, open_gates)
  expect progress(tab).ends_with("she’ll be 1 day late!")
}

fn forecast_at(tab: BrowserTab, price: Int) -> List<Text> {
  tab.type("Admission", "{price}")
  tab.texts(css("#forecast dd"))[1..]
}

fn wagons_listed(tab: BrowserTab) -> List<Text> { tab.texts(css("#wagons b")) }

fn caption(tab: BrowserTab) -> Text { tab.texts(css("figcaption p")).join("") }

test "on the first day, wagons are listed with their costs, and none can be afforded" {
  tab = open_after([])
  expect wagons_listed(tab) == ["No wagons", "Aix", "Arles", "Toulon"]
  expect tab.texts(css("#wagons small"))
    == ["Free", "Can’t afford 60 fr", "Can’t afford 120 fr", "Can’t afford 120 fr"]
  expect wagons_listed(tab).map(label => tab.is_disabled(label)) == [false, true, true, true]
  expect tab.is_checked("No wagons") and forecast_at(tab, 8) == ["1,750", "Delighted", "700 fr"]
}

test "a showing with wagons earns what was forecast, counts once for the stop, and is saved" {
  tab = open_after(to_aix[..2])
  add_stops(tab, ["Aix"])
  tab.type("Showings in Aix", "2")
  tab.click("Travel")
  spend_time(tab, "To Aix")
  expect figures(tab)[1] == "540 fr" and forecast_at(tab, 10) == ["1,076", "Delighted", "538 fr"]
  expect tab.texts(css("#wagons small")) == ["Free", "60 fr", "120 fr", "120 fr"]
  tab.click("Toulon")
  expect tab.texts(css("#forecast dt")) == ["Admission", "Crowd", "By wagon", "Mood", "You keep"]
  expect forecast_at(tab, 10) == ["1,576", "500", "Delighted", "668 fr"]
  expect tab.texts(css(".move .cost")) == ["120 fr"]

  spend_time(tab, open_gates)
  told = "1,576 paid 10 sous in Aix, and were delighted. By wagon, 500 came from Toulon."
  expect figures(tab)[..2] == ["23 May", "1,208 fr"] and caption(tab) == told
  expect tab.is_checked("No wagons") and not tab.is_checked("Toulon")
  expect tab.texts(css(".move .cost")) == [] and tab.is_focused(open_gates)
  tab.click("Itinerary")
  expect tab.value("Showings in Aix") == "1"

  tab.reload()
  tab.click("Accounts")
  expect figures(tab)[1] == "1,208 fr" and tab.texts(css("td span"))[0] == told
}

test "the wagons are paid for even if they come back empty, and that can be a loss" {
  tab = open_after(to_aix)
  tab.click("Toulon")
  expect forecast_at(tab, 13) == ["1,325", "450", "Delighted", "741 fr"]
  expect forecast_at(tab, 22) == ["269", "0", "Delighted", "175 fr"]
  expect hint(tab, open_gates)
    == "The wagons would come back empty. So few will make no news. Fatigue +1."
  expect tab.count(css(".loss")) == 0
  expect forecast_at(tab, 26) == ["0", "0", "–", "-120 fr"] and tab.count(css(".loss")) == 1
  expect hint(tab, open_gates)
    == "The wagons would come back empty. Nobody new would come at this price."
  spend_time(tab, open_gates)
  expect figures(tab)[1] == "420 fr"
  expect caption(tab) == "Nobody in Aix came. The wagons came back empty from Toulon."
}

test "the chart counts the wagons, and hangs a loss below its line" {
  tab = open_after(to_aix)
  expect tab.count(css(".booth path")) == 0
  tab.click("Toulon")

  // It spans from a loss of 120 fr to the 745 fr that 12 sous would leave.
  expect tab.attribute(css(".booth path"), "d") == "M0 88h260"
  for (price, kept, y, height) in [(12, "745 fr", "1", "88"), (26, "-120 fr", "87", "15")] {
    expect forecast_at(tab, price)[3] == kept
    expect ["y", "height"].map(name => tab.attribute(css("rect.chosen"), name) else "")
      == [y, height]
  }
}

test "passengers who were lied to anger the whole crowd, unless none of them come" {
  lie = Move.hire(Commission { medium: :peddler(:toulon), tale: :monstrous })
  tab = open_after([:show(8), :buy_hay(8), lie, :walk(:aix), :rest(:field), :rest(:field)])
  expect forecast_at(tab, 10) == ["883", "Delighted", "441 fr"]
  expect tab.count(css("rect.mood-rioting")) == 0
  tab.click("Toulon")
  expect forecast_at(tab, 13)[2..] == ["Rioting", "355 fr"]
  expect tab.count(css("rect.chosen.mood-rioting")) == 1
  expect forecast_at(tab, 22) == ["220", "0", "Delighted", "122 fr"]
  expect forecast_at(tab, 10) == ["1,383", "500", "Angry", "468 fr"]
  expect hint(tab, open_gates)
    == "They’ll take 103 fr back. Angry letters will go 6 stages down every road. Fatigue +2."
  expect figures(tab)[1..4] == ["490 fr", "7 bales", "0"]
  spend_time(tab, open_gates)
  expect figures(tab)[1..4] == ["958 fr", "6 bales", "2"]
  expect latest_rumor(tab) == (Courier.grumblers, Town.aix)
}

fn latest_rumor(tab: BrowserTab) -> (Courier, Town) {
  rumor = saved_game(tab).latest().rumors.last() else panic("there are no rumors")
  (rumor.courier, rumor.origin)
}

test "her last 60 fr send wagons whose passengers make the crowd large enough for news" {
  gazette = Move.hire(Commission { medium: :gazette, tale: :plain })
  tab = open_after([:show(8), :buy_hay(2), gazette, :walk(:arles)])
  expect figures(tab)[1] == "60 fr" and tab.is_disabled("Marseille")
  expect forecast_at(tab, 10)[0] == "280"
  expect hint(tab, open_gates) == "So few will make no news. Fatigue +1."
  tab.click("Nîmes")
  expect forecast_at(tab, 10) == ["780", "500", "Delighted", "330 fr"]
  expect hint(tab, open_gates) == "Their praise will go 3 stages down every road. Fatigue +1."
  spend_time(tab, open_gates)
  expect figures(tab)[1] == "390 fr" and latest_rumor(tab) == (Courier.admirers, Town.arles)
}

test "the rain keeps passengers at home too" {
  tab = open_after(to_aix + [Move.walk(:avignon)] + List.filled(8, Move.rest(:field)))
  expect figures(tab)[0] == "1 June" and tab.has_text(css("#audience"), "The rain")
  tab.click("Nîmes")
  expect forecast_at(tab, 10) == ["250", "130", "Delighted", "65 fr"]
}

test "wagons only take short roads, and Paris has no part in them" {
  (town, listed) = each(
    (Town.lyon, "No wagons, Saint-Étienne, Roanne"),
    (Town.fontainebleau, "No wagons, Orléans"),
    (Town.paris, ""),
  )

  tab = open_after(moves_of(quietly_to(town)))
  expect tab.has_text(css("#audience"), town.label) and wagons_listed(tab).join(", ") == listed
}

test "wagons can be chosen on a phone with no sideways scrolling" {
  tab = open_after(each(to_aix, moves_of(quietly_to(:lyon))))
  tab.resize(each(320, 390), 800)
  for label in wagons_listed(tab).reversed() {
    tab.click(label)
    expect tab.is_checked(label)
    for box in ["html", "#wagons"] { expect not tab.overflows_horizontally(css(box)) }
  }
}

test "chosen wagons give way to another tab's spending, its day and its walk" {
  tab = open_after(to_aix)
  tab.click("Toulon")
  peddler = Move.hire(Commission { medium: :peddler(:paris), tale: :plain })
  save_elsewhere(tab, Game { seed: 1827, moves: to_aix + [peddler] })
  expect tab.is_disabled(open_gates) and hint(tab, open_gates) == "You can’t afford the wagons."
  save_elsewhere(tab, Game { seed: 1827, moves: to_aix + [Move.rest(:field)] })
  expect tab.is_checked("No wagons") and tab.is_enabled(open_gates)

  // No wagons go from Marseille to Avignon.
  tab.click("Avignon")
  walked = Game { seed: 1827, moves: to_aix + [Move.walk(:marseille)] }
  save_elsewhere(tab, walked)
  expect tab.has_text(css("#audience"), "Marseille") and tab.is_checked("No wagons")
}

// She's in Aix with 540 fr, and Toulon and 10 sous are chosen.
fn open_with_wagons_chosen() -> BrowserTab {
  tab = open_after(to_aix)
  tab.click("Toulon")
  tab.type("Admission", "10")
  tab
}

test "the wagons and the price are kept through a look at each other tab of the desk" {
  tab = open_with_wagons_chosen()
  for name in ["Spread the word", "Travel", "Itinerary", "Accounts"] {
    for label in [name, "Show her"] { tab.click(label) }
    expect tab.is_checked("Toulon") and tab.value("Admission") == "10"
  }

  spend_time(tab, open_gates)
  expect figures(tab)[1] == "1,208 fr"
  expect tab.is_checked("No wagons") and tab.value("Admission") == "10"
}

test "a day spent on Travel drops the wagons, and only leaving the town drops the price" {
  (labels, price) = each(
    ("Open field", "10"),
    ("Inn stable", "10"),
    ("To Avignon", "11"),
    ("To Marseille, To Aix", "13"),
  )

  tab = open_with_wagons_chosen()
  for label in labels.split_text(", ") {
    tab.click("Travel")
    spend_time(tab, label)
  }

  tab.click("Show her")
  expect tab.is_checked("No wagons") and tab.value("Admission") == price
}

test "wagons that can no longer be afforded stay chosen, and keep the gates shut" {
  tab = open_with_wagons_chosen()
  tab.click("Spread the word")
  tab.type("Town", "Paris")
  for label in ["Send the peddler", "Show her"] { tab.click(label) }
  expect figures(tab)[1] == "90 fr" and tab.is_checked("Toulon")
  expect tab.is_disabled(open_gates) and hint(tab, open_gates) == "You can’t afford the wagons."
  (label, kept) = each(("Take it back", "668 fr"), ("No wagons", "538 fr"))
  tab.click(label)
  expect tab.is_enabled(open_gates) and tab.texts(css("#forecast dd")).last() == kept
}

test "a player at the keyboard can call off wagons that can no longer be afforded" {
  tab = open_with_wagons_chosen()
  tab.click("Spread the word")
  tab.type("Town", "Paris")
  for label in ["Send the peddler", "Show her"] { tab.click(label) }
  tab.focus("Admission")
  for key in ["shift+tab", "left", "left"] { tab.press(key) }
  expect tab.is_checked("No wagons") and tab.is_disabled("Toulon") and tab.is_enabled(open_gates)
}

test "a showing keeps both its warnings while its wagons can't be afforded" {
  tab = open_after(rested_in_fontainebleau(told: :monstrous) + [Move.show(28)])
  add_stops(tab, ["Marseille"])
  for label in ["Show her", "Orléans"] { tab.click(label) }
  warnings = tab.texts(css(".panel strong"))
  tab.click("Spread the word")
  tab.type("Town", "Le Puy")
  for label in ["Send the peddler", "Show her"] { tab.click(label) }
  expect tab.is_disabled(open_gates) and warnings.size == 2
  expect tab.texts(css(".panel strong")) == warnings
}

type Step = look_away | buy | take_back | show | rest | walk | reload

// Presses one of these controls, if any can be pressed, and returns its label.
fn press_any(tab: BrowserTab, labels: [Text], edit rng: random.Rng) -> Text? {
  enabled = labels.filter(label => tab.is_visible(label) and tab.is_enabled(label))
  if enabled.is_empty() { return none }
  label = enabled[rng.below(enabled.size)]
  tab.click(label)
  if tab.is_visible("Skip ahead") { tab.click("Skip ahead") }
  label
}

fn take_step(tab: BrowserTab, step: Step, edit rng: random.Rng) {
  if step is :buy | :rest | :walk { tab.click("Travel") }
  if step == :reload { tab.reload() }
  labels: List<Text> = match step {
    :look_away | :reload => ["Spread the word", "Travel", "Itinerary"]
    :buy => ["A bale of hay", "Fill the cart", "A raincoat"]
    :take_back => ["Take it back"]
    :show => [open_gates]
    :rest => ["Open field", "Inn stable", "Orangery"]
    :walk => ["To Aix", "To Marseille"]
  }

  _ = press_any(tab, labels, edit rng)
  tab.click("Show her")
}

fn choices(tab: BrowserTab) -> (Text, Text) {
  (tab.value("Admission"), tab.texts(css("#wagons label:has(:checked) b")).join(""))
}

test "whatever is pressed, the wagons last until a day passes, and the price until she leaves" {
  set_time_limit(120s)
  var rng = random.new(each(0..4))
  tab = open_after(to_aix)
  for _ in 0..20 {
    before = saved_game(tab).latest()
    if rng.below(4) > 0 {
      tab.type("Admission", "{1 + rng.below(16)}")
      _ = press_any(tab, wagons_listed(tab)[1..], edit rng)
    }

    var (price, wagons_to) = choices(tab)
    step = Step.all[rng.below(Step.all.size)]
    take_step(tab, step, edit rng)
    after = saved_game(tab).latest()
    town = after.town() else panic("her road is one stage long")
    if step == :reload or town != before.town() { price = "{town.top_price / 2}" }
    if step == :reload or after.day != before.day { wagons_to = "No wagons" }
    expect (step, choices(tab)) == (step, (price, wagons_to))
  }
}

test "a new journey starts afresh, even in the same town on the same day" {
  tab = open_after([:show(8)])
  tab.click("Aix")
  tab.type("Admission", "4")
  if each(true, false) {
    for label in ["Start over", "Abandon it"] { tab.click(label) }
  } else {
    save_elsewhere(tab, Game { seed: 5, moves: [:show(8)] })
  }

  expect choices(tab) == ("8", "No wagons")
}

test "the price is dropped when another tab has walked her out of the town and back" {
  tab = open_with_wagons_chosen()
  there_and_back = to_aix + [Move.walk(:marseille), :walk(:aix)]
  save_elsewhere(tab, Game { seed: 1827, moves: there_and_back })
  expect choices(tab) == ("13", "No wagons")
}
