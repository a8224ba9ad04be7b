import json
import test_tabs { BrowserTab, css, open_tab, role, wait }
import ../rules/almanac
import ../rules/game { Game }
import ../rules/journey { Journey, Move }
import ../rules/talk
import ../rules/towns { Town }
import ../testing/helpers {
  add_stops, card_date, figures, jump_to, listed, listed_dates, open_after, open_gates, open_save,
  progress, rain_notes, save_elsewhere, spend_time, stops,
}
import ../testing/journeys { rested_in_fontainebleau }
import ../testing/model
import ../testing/plain_dates { plain_timetable }

with test_tabs

test "adding Lyon and Dijon takes her up the Rhône, and that's saved" {
  tab = open_after([])
  expect listed_dates(tab) == [
    "Arles 22 May", "Nîmes 24 May", "Le Puy 30 May", "Clermont 6 June", "Moulins 10 June",
    "Nevers 13 June", "Fontainebleau 20 June", "Paris 24 June",
  ]

  add_stops(tab, ["Lyon", "Dijon"])
  if each(false, true) { tab.reload() }
  expect listed_dates(tab) == [
    "Aix 21 May", "Avignon 24 May", "Valence 30 May", "Lyon 4 June", "Chalon 10 June",
    "Dijon 14 June", "Troyes 22 June", "Paris 29 June",
  ]

  expect (listed(tab)[0].1, listed(tab)[7].1) == ("37% excited", "0% excited, 100% astonished")
  expect progress(tab) == "Paris is 22 stages away. At her usual pace she’d be there about 29 June."
  expect figures(tab) == ["20 May", "0 fr", "3 bales", "0", "100%"]
  for town in stops(tab) { tab.type("Showings in {town}", "0 showings") }
  expect listed_dates(tab).last() == "Paris 26 June"
}

fn stay_in(tab: BrowserTab, town: Str) -> (Text, Text) {
  tab.click("Itinerary")
  (tab.value("Waiting in {town}"), tab.value("Showings in {town}"))
}

test "a stop's days are used up as she spends them, and she comes to the next town on its date" {
  tab = open_after([:show(8), :buy_hay(8)])
  add_stops(tab, ["Aix", "Lyon", "Dijon"])
  expect stay_in(tab, "Aix") == ("0", "1")
  tab.type("Waiting in Aix", "Wait 2 days")
  tab.type("Showings in Aix", "2 showings")
  expect listed(tab)[0] == ("Aix 22 May", "41% excited on 24 May")
  expect (listed_dates(tab)[1], listed_dates(tab)[7]) == ("Avignon 28 May", "Paris 3 July")
  expect card_date(tab, "Avignon") == "She’d come about 28 May"
  for label in ["To Aix", "Open field"] {
    tab.click("Travel")
    spend_time(tab, label)
  }

  expect stay_in(tab, "Aix") == ("1", "2") and listed_dates(tab)[0] == "Avignon 28 May"
  tab.click("Travel")
  spend_time(tab, "Open field")
  tab.click("Show her")
  for price in ["13", "6"] {
    tab.type("Admission", price)
    spend_time(tab, open_gates)
  }

  tab.click("Travel")
  spend_time(tab, "To Avignon")
  expect figures(tab)[0] == "28 May" and tab.is_visible("She has reached Avignon.")
  expect stops(tab) == ["Lyon", "Dijon"]
}

test "when she leaves the route, the stops stay and it's redrawn" {
  tab = open_after([:show(8), :buy_hay(8)])
  add_stops(tab, ["Lyon", "Dijon"])
  tab.click("Travel")
  spend_time(tab, "To Arles")
  expect stops(tab) == ["Lyon", "Dijon"]
  expect listed_dates(tab)[..2] == ["Avignon 24 May", "Valence 30 May"]
  expect listed_dates(tab).last() == "Paris 29 June"
  expect card_date(tab, "Nîmes") == "She’d come about 24 May"
}

test "the warning about Paris and the list agree on what a gazette will cost" {
  tab = open_after([:show(8)])
  for label in ["Spread the word", "Gazette"] { tab.click(label) }
  expect tab.texts(css("#effect strong")) == ["Paris will lose about 68 points of astonishment."]
  add_stops(tab, ["Lyon", "Dijon"])
  tab.click("Spread the word")
  expect tab.texts(css("#effect strong")) == ["Paris will lose about 76 points of astonishment."]
  tab.click("Run it in the gazette")
  expect listed(tab).last() == ("Paris 30 June", "0% excited, 24% astonished")
}

test "dates after 15 July are marked late, and neither Paris nor a stop is on offer" {
  tab = open_after([])
  add_stops(tab, ["Toulon", "Gap", "Lyon", "Dijon", "Orléans"])
  expect listed_dates(tab).last() == "Paris 13 July" and listed_dates(tab).has("Dijon 21 June")
  tab.type("Waiting in Dijon", "Wait 7 days")
  expect listed_dates(tab).has("Dijon 21 June") and listed_dates(tab).has("Orléans 12 July")
  expect tab.texts(css(".timetable .late")) == ["18 July, late"]
  offered = tab.texts(css("[aria-label='New stop'] option"))
  expect offered.size == 18 and not offered.has("Paris") and not offered.has("Lyon")
  expect progress(tab).ends_with("she’ll be 3 days late!")
}

test "the list marks 16 July as late, and not 15 July" {
  (days, line) = each((4, "Paris 15 July"), (5, "Paris 16 July, late"))
  dawdling = [Move.show(8)] + List.filled(16, Move.rest(:field)) + [Move.buy_hay(10), :buy_coat]
  tab = open_after(dawdling + List.filled(days, Move.rest(:field)))
  expect listed_dates(tab).last() == line
}

test "from the first stage of the road into Paris there are no stops, and none can be added" {
  tab = open_after(rested_in_fontainebleau())
  add_stops(tab, ["Orléans"])
  expect tab.texts(css(".timetable td > b")) == ["Orléans", "Paris"]
  tab.click("Travel")
  tab.click("To Paris")
  wait(1s)
  expect stops(tab) == [] and not tab.is_visible("Add the stop")
  expect tab.texts(css(".timetable td > b")) == ["Paris"]
  wait(1s)
  expect tab.is_disabled("Itinerary")
}

test "an old save has no stops, and nor has a new journey" {
  tab = open_save(`{"seed":1827,"moves":[{"show":8}]}`)
  expect figures(tab)[..2] == ["21 May", "700 fr"] and tab.count(role(:alert)) == 0
  expect stops(tab) == [] and listed_dates(tab).last() == "Paris 26 June"
  add_stops(tab, ["Lyon"])
  for label in ["Start over", "Abandon it"] { tab.click(label) }
  expect stops(tab) == []
}

test "stops can be reordered, removed and cleared, and the focus isn't lost" {
  tab = open_after([])
  add_stops(tab, ["Aix", "Gap", "Lyon"])
  tab.press_in("Move Aix", "space")
  for key in ["down", "down", "space"] { tab.press(key) }
  expect stops(tab) == ["Gap", "Lyon", "Aix"]
  tab.press_in("Move Lyon", "space")
  for key in ["up", "space"] { tab.press(key) }
  tab.reload()
  expect stops(tab) == ["Lyon", "Gap", "Aix"]
  for (label, left) in [("Remove Gap", 2), ("Clear the stops", 0)] {
    tab.press_in(label, "enter")
    expect tab.is_focused("Itinerary") and tab.count(css(".stop")) == left
  }
}

test "a stop can be dragged to a new place, or put there by two taps" {
  tab = open_after([])
  add_stops(tab, ["Aix", "Gap", "Lyon"])
  if each(true, false) {
    tab.drag("Move Lyon", "Move Aix")
  } else {
    tab.click("Move Lyon")
    tab.click("Move Aix")
  }

  expect stops(tab) == ["Lyon", "Aix", "Gap"]
}

test "the stops and the dates stand still while a day is being watched" {
  tab = open_after([])
  add_stops(tab, ["Marseille"])
  tab.type("Waiting in Marseille", "Wait 2 days")
  before = listed_dates(tab)
  tab.click("Travel")
  tab.click("Open field")
  expect stay_in(tab, "Marseille") == ("2", "1") and listed_dates(tab) == before
  expect tab.is_disabled("Add the stop")
  wait(1s)
  expect stay_in(tab, "Marseille") == ("1", "1") and tab.is_enabled("Add the stop")
}

test "two tabs share the stops, and one that has missed a save only catches up" {
  (first, second) = (open_tab("/"), open_tab("/"))
  add_stops(first, ["Lyon"])
  add_stops(second, ["Dijon"])
  expect stops(first) == ["Lyon", "Dijon"]
  var unseen = Game { seed: 5 }
  unseen.plan(:add(:lyon))
  save_elsewhere(first, unseen, is_heard: false)
  if each(true, false) {
    first.type("Waiting in Lyon", "Wait 3 days")
  } else {
    first.click("Clear the stops")
  }

  expect first.stored(:local, "game") == json.encode(unseen)
  expect stops(first) == ["Lyon"] and stay_in(first, "Lyon") == ("0", "1")
}

fn line_due(journey: Journey, town: Town, day: Int, opening_day: Int) -> (Text, Text) {
  late = if day > 56 { ", late" } else { "" }
  var finding = "{talk.in_town(journey.rumors, town, opening_day * 24).excitement}% excited"
  if opening_day > day { finding += " on {almanac.date(opening_day)}" }
  if town == :paris {
    finding += ", {talk.astonishment(journey.rumors, day * 24)}% astonished"
  }

  ("{town.label} {almanac.date(day)}{late}", finding)
}

test "through random journeys with stops, the list, the cards and Travel follow a plain estimate" {
  set_time_limit(120s)
  seed = each(0..4)
  tab = open_after([])
  for moments in model.planned_moments(seed).chunks(10) {
    journey = moments[0]
    if journey.town() == :paris { break }
    jump_to(tab, seed, journey)
    lines = plain_timetable(journey)
    expect listed(tab) == lines.map(((town, day, opening)) => line_due(journey, town, day, opening))

    (next, date, _) = lines[0]
    expect card_date(tab, next.label) == "She’d come about {almanac.date(date)}"

    in_paris = lines[lines.size - 1].1
    said = if in_paris > 56 { " {in_paris - 56} day" } else { " {almanac.date(in_paris)}." }
    expect progress(tab).contains(said)
    expect tab.texts(css(".move:has(.on-route) b")) == ["To {next.label}"]
  }
}

test "through random journeys, both tabs warn of later rain just when Paris is past the weather" {
  set_time_limit(120s)
  tab = open_after([])
  var seen = Set<Int>()
  for seed in 0..8 {
    for journey in model.planned_moments(seed) {
      (_, in_paris, _) = plain_timetable(journey).last() else break

      // The weather that's shown ends six days off, so this is mostly tried around there.
      days_off = in_paris - journey.day
      if days_off is not 5..=8 and journey.journal.size % 40 != 0 { continue }
      jump_to(tab, seed, journey)
      tab.click("Travel")
      shown = tab.texts(css(".weather li"))
      is_among_them = shown.has(almanac.date(in_paris))
      note = "Rain after {shown[shown.size - 1]} isn’t counted, and may delay her."
      expect (seed, journey.day, rain_notes(tab))
        == (seed, journey.day, if is_among_them { ["", ""] } else { [note, note] })
      seen.add(days_off)
    }
  }

  expect seen.has(6) and seen.has(7)
}
