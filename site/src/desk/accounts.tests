import test_tabs { css }
import ../rules/game { Game }
import ../rules/journey { Move }
import ../testing/helpers { open_after, open_game }
import ../testing/journeys { lying_to_marseille, moves_of, to_aix }
import ../testing/model

with test_tabs

test "the accounts list what was earned and spent, with the newest first" {
  tab = open_after([:show(8), :buy_coat, :walk(:aix), :buy_hay(2)])
  tab.click("Accounts")
  expect tab.texts(css("#totals")) == ["You’ve taken 700 fr at the gates, and spent 176 fr."]
  expect tab.texts(css("td b")) == ["-36", "-140", "700"]
  expect tab.texts(css(".spent")) == ["-36", "-140"]
  expect tab.texts(css("td"))[..2] == ["22 May", "Bought 2 bales of hay."]
}

test "empty accounts say why" {
  tab = open_after([])
  tab.click("Accounts")
  expect tab.is_visible("The king sent no money.")
}

test "the accounts name the lie, and what each crowd took back for it" {
  tab = open_after(lying_to_marseille + [Move.show(8), :show(4)])
  tab.click("Accounts")
  expect tab.texts(css("td span")) == [
    "1,715 paid 4 sous in Marseille, and angrily took 51 fr back.",
    "1,400 paid 8 sous in Marseille, then rioted and took 224 fr back.",
    "Printed a monstrous lie on handbills.",
    "875 paid 12 sous in Marseille, and were delighted.",
  ]
}

test "the accounts say who came by wagon, and count the wagons as spent even if they were empty" {
  tab = open_after(to_aix + [Move.show_with_wagons(10, :toulon), :show_with_wagons(26, :marseille)])
  tab.click("Accounts")
  expect tab.texts(css("td span"))[..4] == [
    "Nobody in Aix came. The wagons came back empty from Marseille.",
    "Sent wagons to Marseille.",
    "1,576 paid 10 sous in Aix, and were delighted. By wagon, 500 came from Toulon.",
    "Sent wagons to Toulon.",
  ]
  expect tab.texts(css("td b")) == ["0", "-60", "788", "-120", "-160", "700"]
  expect tab.texts(css("#totals")) == ["You’ve taken 1,488 fr at the gates, and spent 340 fr."]
}

test "a showing that only just pays for its wagons is still in the accounts" {
  journey = Game { seed: 1827, moves: to_aix + [Move.show_with_wagons(10, :toulon)] }.latest()
  expect lines_of([Entry { ..journey.journal[3], francs: 0 }]).map(line => line.francs)
    == [120, -120]
}

test "the accounts of a whole journey with wagons come to the purse" {
  seed = each(0..3)
  journey = model.play_with_wagons(seed)
  tab = open_game(Game { seed, moves: moves_of(journey) })
  tab.click("Accounts")
  taken = journey.journal
    .filter_map(entry => entry.showing)
    .sum(showing => showing.takings - showing.refunds)
  expect journey.journal.any(entry => entry.showing?.trip is not none)
  expect tab.texts(css("#totals")) == [
    "You’ve taken {words.francs(taken)} at the gates, and spent {words.francs(taken - journey.purse)}.",
  ]
}
