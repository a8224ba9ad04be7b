// How long each of the player's choices lasts.
import random
import test_tabs { BrowserTab, css, wait }
import ./rules/game { Game }
import ./rules/journey { Move }
import ./rules/publicity { Commission }
import ./testing/helpers {
  add_stops, figures, hint, open_after, open_gates, open_with_wagons_chosen, save_elsewhere,
  saved_game, spend_time, wagons_listed,
}
import ./testing/journeys { to_aix }

with test_tabs

fn price_and_wagons(page: BrowserTab) -> (Text, Text) {
  (page.value("Admission"), page.texts(css("#wagons label:has(:checked) b")).join(""))
}

fn open_tab_of(page: BrowserTab) -> Text {
  page.texts(css("[role=tab][aria-selected=true]")).join("")
}

type Step = look_away | buy | take_back | show | rest | walk | reload

// Presses one of these controls, if any can be pressed, and returns its label.
fn press_any(page: BrowserTab, labels: [Text], edit rng: random.Rng) -> Text? {
  enabled = labels.filter(label => page.is_visible(label) and page.is_enabled(label))
  if enabled.is_empty() { return none }
  label = enabled[rng.below(enabled.size)]
  page.click(label)
  if page.is_visible("Skip ahead") { page.click("Skip ahead") }
  label
}

fn take_step(page: BrowserTab, step: Step, edit rng: random.Rng) {
  if step is :buy | :rest | :walk { page.click("Travel") }
  if step == :reload { page.reload() }
  labels: List<Text> = match step {
    :look_away | :reload => ["Spread the word", "Travel", "Itinerary"]
    :buy => ["A bale of hay", "Fill the cart", "A raincoat"]
    :take_back => ["Take it back"]
    :show => [open_gates]
    :rest => ["Open field", "Inn stable", "Orangery"]
    :walk => ["To Aix", "To Marseille"]
  }

  _ = press_any(page, labels, edit rng)
  page.click("Show her")
}

test "the card shows the next city that news has time to reach, until a town is picked" {
  expect next_city(Journey(1)) == :avignon

  // Nîmes and Avignon are only a day from Arles, which is too soon for a rumor to work.
  expect next_city(Game { seed: 1, moves: [:walk(:arles), :walk(:arles)] }.latest()) == :grenoble
}

test "the card moves on to the next city once she reaches the town that it showed" {
  page = open_after([])
  page.click("Look at Aix")
  expect page.texts(css("#prospects h2")) == ["Aix"]
  page.click("Travel")
  spend_time(page, "To Aix")
  expect page.texts(css("#prospects h2")) == ["Avignon"]
}

test "the card keeps a town that's picked while she's in it, until she comes there again" {
  page = open_after([])
  page.press_in("Look at Marseille", "enter")
  for (label, card) in [
    ("Open field", "Marseille"), ("To Aix", "Marseille"), ("To Marseille", "Avignon"),
  ] {
    page.click("Travel")
    spend_time(page, label)
    expect page.texts(css("#prospects h2")) == [card]
  }
}

test "the desk keeps its tab through a rest, and not when she comes back to the same town" {
  page = open_after([])
  page.click("Travel")
  spend_time(page, "Open field")
  expect open_tab_of(page) == "Travel"
  var game = saved_game(page)
  for to in [Town.aix, :marseille] {
    game.play(:walk(to))
    save_elsewhere(page, game)
    expect open_tab_of(page) == "Show her"
  }
}

test "the desk keeps its tab while a finished journey is watched again" {
  page = open_after([Move.walk(:aix)] + List.filled(55, Move.rest(:field)))
  for label in ["Watch the journey again", "Accounts"] { page.click(label) }
  expect figures(page)[0] == "20 May"
  wait(1s)
  expect figures(page)[0] == "22 May" and open_tab_of(page) == "Accounts"
}

test "the rumor that's being composed is kept from one town to the next" {
  page = open_after([])
  for label in [
    "Spread the word", "Look at Nîmes", "Along her route", "A tall tale", "Gazette", "Travel",
  ] {
    page.click(label)
  }

  spend_time(page, "To Arles")
  page.click("Spread the word")
  expect page.is_checked("A tall tale") and page.is_checked("Gazette")
  page.click("Peddler")
  expect page.is_checked("Along her route")
}

test "a new journey forgets the rumor that was being composed" {
  page = open_after([])
  page.click("Spread the word")
  for choice in ["Look at Nîmes", "Along her route", "A monstrous lie", "Gazette", "Look at Lyon"] {
    page.click(choice)
  }

  page.click("Start over")
  page.click("Abandon it")
  page.click("Spread the word")
  expect page.is_checked("The truth") and page.is_checked("Peddler")
  expect page.texts(css("#prospects h2")) == ["Avignon"]
  page.click("Look at Nîmes")
  expect page.is_checked("By the shortest route")
}

test "a rumor is only drawn in outline while it's being composed" {
  page = open_after([])
  page.click("Spread the word")
  expect page.count(css(".draft")) == 1 and page.count(css(".drafted")) == 1
  page.click("Travel")
  expect page.count(css(".draft")) == 0 and page.count(css(".drafted")) == 0
}

test "the wagons and the price are kept through a look at each other tab of the desk" {
  page = open_with_wagons_chosen()
  for name in ["Spread the word", "Travel", "Itinerary", "Accounts"] {
    for label in [name, "Show her"] { page.click(label) }
    expect page.is_checked("Toulon") and page.value("Admission") == "10"
  }

  spend_time(page, open_gates)
  expect figures(page)[1] == "1,208 fr"
  expect page.is_checked("No wagons") and page.value("Admission") == "10"
}

test "a day spent on Travel drops the wagons, and only leaving the town drops the price" {
  (labels, sous) = each(
    ("Open field", "10"),
    ("Inn stable", "10"),
    ("To Avignon", "11"),
    ("To Marseille, To Aix", "13"),
  )

  page = open_with_wagons_chosen()
  for label in labels.split_text(", ") {
    page.click("Travel")
    spend_time(page, label)
  }

  page.click("Show her")
  expect page.is_checked("No wagons") and page.value("Admission") == sous
}

test "the wagons outlast a change of stops, and stay chosen until a day has been watched" {
  page = open_with_wagons_chosen()
  add_stops(page, ["Lyon"])
  for label in ["Clear the stops", "Show her"] { page.click(label) }
  expect price_and_wagons(page) == ("10", "Toulon")
  expect page.texts(css("#forecast dd")).last() == "668 fr"
  for label in ["Travel", "Open field", "Show her"] { page.click(label) }
  expect price_and_wagons(page) == ("10", "Toulon")
  expect page.texts(css("#forecast dd")).last() == "668 fr"
  page.click("Skip ahead")
  expect price_and_wagons(page) == ("10", "No wagons")
  expect page.texts(css("#forecast dd")) == ["10 sous", "969", "Delighted", "484 fr"]
}

test "chosen wagons give way to another tab's spending, its day and its walk" {
  page = open_after(to_aix)
  page.click("Toulon")
  peddler = Move.hire(Commission { medium: :peddler(:paris), tale: :plain })
  save_elsewhere(page, Game { seed: 1827, moves: to_aix + [peddler] })
  expect page.is_disabled(open_gates) and hint(page, open_gates) == "You can’t afford the wagons."
  save_elsewhere(page, Game { seed: 1827, moves: to_aix + [Move.rest(:field)] })
  expect page.is_checked("No wagons") and page.is_enabled(open_gates)

  // No wagons go from Marseille to Avignon.
  page.click("Avignon")
  walked = Game { seed: 1827, moves: to_aix + [Move.walk(:marseille)] }
  save_elsewhere(page, walked)
  expect page.has_text(css("#audience"), "Marseille") and page.is_checked("No wagons")
}

test "the price is dropped when another tab has walked her out of the town and back" {
  page = open_with_wagons_chosen()
  there_and_back = to_aix + [Move.walk(:marseille), :walk(:aix)]
  save_elsewhere(page, Game { seed: 1827, moves: there_and_back })
  expect price_and_wagons(page) == ("13", "No wagons")
}

test "a new journey starts afresh, even in the same town on the same day" {
  page = open_after([:show(8)])
  page.click("Aix")
  page.type("Admission", "4")
  if each(true, false) {
    for label in ["Start over", "Abandon it"] { page.click(label) }
  } else {
    save_elsewhere(page, Game { seed: 5, moves: [:show(8)] })
  }

  expect price_and_wagons(page) == ("8", "No wagons")
}

test "whatever is pressed, the wagons last until a day passes, and the price until she leaves" {
  set_time_limit(120s)
  var rng = random.new(each(0..4))
  page = open_after(to_aix)
  for _ in 0..20 {
    before = saved_game(page).latest()
    if rng.below(4) > 0 {
      page.type("Admission", "{1 + rng.below(16)}")
      _ = press_any(page, wagons_listed(page)[1..], edit rng)
    }

    var (sous, tile) = price_and_wagons(page)
    step = Step.all[rng.below(Step.all.size)]
    take_step(page, step, edit rng)
    after = saved_game(page).latest()
    place = after.town() else panic("her road is one stage long")
    if step == :reload or place != before.town() { sous = "{place.top_price / 2}" }
    if step == :reload or after.day != before.day { tile = "No wagons" }
    expect (step, price_and_wagons(page)) == (step, (sous, tile))
  }
}
