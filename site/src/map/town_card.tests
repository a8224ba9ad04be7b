import test_tabs { css }
import ../rules/almanac
import ../rules/game { Game }
import ../rules/itinerary { Stop }
import ../rules/journey { Journey, Move }
import ../rules/outlook/distances
import ../rules/publicity { Commission }
import ../rules/roads
import ../rules/talk
import ../rules/towns { Town }
import ../testing/helpers {
  add_stops, card_date, figures, jump_to, open_after, open_game, save_elsewhere, spend_time, stops,
}
import ../testing/journeys { moves_of, planned, rested_in_fontainebleau, step_toward }
import ../testing/model
import ../testing/plain_dates { plain_arrival, plain_timetable }

with test_tabs

test "a town's card shows its excitement building and fading" {
  tab = open_after([:show(8), :hire(Commission { medium: :peddler(:grenoble), tale: :tall })])
  expect tab.texts(css("#prospects h2")) == ["Avignon"]
  tab.click("Look at Gap")
  expect tab.texts(css("#prospects p")) == [
    "2,500 residents, who’d pay under 16 sous. Hay is 10 fr.",
    "Curious: some will come unasked.",
  ]
  expect tab.texts(css("text.arrival")) == ["She’d come about 27 May"]

  // He gets there in two days, and the peak of 32% comes four days later.
  heights = [2, 3, 6, 10, 14].map(ahead => {
    tab.attribute(css(".sent rect:nth-of-type({ahead + 1})"), "height") else ""
  })

  expect heights == ["0", "4", "19", "9", "0"]
  expect tab.attribute(css(".sent rect:nth-of-type(7)"), "y") == "61"
  expect tab.count(css(".sent .tone-tall")) == 11
  expect tab.texts(css("#prospects text")).last() == "7 June"
}

test "a town's card counts who has paid, and marks the day that she'd come" {
  tab = open_after([:show(8), :walk(:aix)])
  tab.press_in("Look at Marseille", "enter")
  expect tab.texts(css("#prospects p"))[0] == "1,750 of 7,000 residents have paid. Hay is 20 fr."

  // That's the middle of tomorrow's bar.
  expect tab.attribute(css("path.arrival"), "d") == "M21 4V80"
}

test "a card's date counts the hay in the cart" {
  tab = open_after([:show(8), :walk(:aix)])
  expect figures(tab)[..4] == ["22 May", "700 fr", "1 bale", "3"]
  tab.click("Look at Gap")
  tab.click("Travel")
  expect tab.texts(css("text.arrival")) == ["She’d come about 27 May"]
  tab.click("Fill the cart")
  expect tab.texts(css("text.arrival")) == ["She’d come about 26 May"]
  tab.click("Take it back")
  expect tab.texts(css("text.arrival")) == ["She’d come about 27 May"]
  for label in ["To Gap", "Open field", "Open field", "To Gap"] { spend_time(tab, label) }
  expect figures(tab)[0] == "27 May"
    and tab.is_visible("She has reached Gap. She’s tired, and has folded her legs.")
}

test "a card's date counts the rain that's shown, and her coat" {
  tab = open_after(
    [Move.show(8), :buy_hay(8), :walk(:aix), :walk(:avignon)]
      + List.filled(8, Move.rest(:field))
      + [Move.buy_hay(10)]
  )
  expect (figures(tab)[0], figures(tab)[3]) == ("1 June", "0")
  tab.click("Look at Valence")
  tab.click("Travel")
  expect tab.texts(css("text.arrival")) == ["She’d come about 5 June"]
  if each(true, false) {
    tab.click("A raincoat")
    expect tab.texts(css("text.arrival")) == ["She’d come about 4 June"]
    spend_time(tab, "To Valence")
    expect figures(tab)[0] == "4 June"
  } else {
    for label in ["To Valence", "Open field", "To Valence"] { spend_time(tab, label) }
    expect figures(tab)[0] == "5 June"
  }

  expect tab.is_visible("She has reached Valence.")
}

test "a card says that no excitement is coming, until a rumor is drafted for that town" {
  tab = open_after([])
  expect tab.is_visible("No excitement by 6 June.")
  tab.click("Spread the word")
  expect not tab.is_visible("No excitement by 6 June.")
}

test "every card has her date, and only one that's among the chart's days is marked" {
  tab = open_after([])
  dates = Town.all.map(town => card_date(tab, town.label))
  expect dates[0] == "She’s here" and dates.count(date => date.starts_with("She’d come")) == 23
  for (town, date, marks) in [
    ("Lyon", "4 June", 1), ("Paris", "24 June", 0), ("Dijon", "14 June", 0),
  ] {
    expect (card_date(tab, town), tab.count(css("path.arrival")))
      == ("She’d come about {date}", marks)
  }

  expect tab.is_visible("No excitement by 6 June.")
}

test "a card doesn't deny the news that will come after its chart ends" {
  tab = open_after([:show(8), :show(4), :walk(:aix), :show(13)])
  add_stops(tab, ["Toulon", "Gap", "Nîmes", "Grenoble", "Clermont", "Dijon", "Bourges"])
  tab.click("Spread the word")
  tab.type("Town", "Bourges")
  for label in ["Along her route", "Send the peddler"] { tab.click(label) }
  expect tab.has_text(css("#effect"), "Bourges hears on 14 June")
  expect card_date(tab, "Bourges") == "She’d come about 23 August"
  expect tab.is_visible("No excitement by 10 June.")
}

test "on a phone, a card's date is inside it, above the chart and clear of the mark" {
  set_time_limit(120s)
  towns = Town.all.filter(town => town != :paris)
  years_long = planned(towns.map(town => Stop { town, waiting: 7, showings: 3 }))
  tab = open_game(each(Game { seed: 1827 }, years_long))
  tab.resize(390, 800)
  for town in Town.all {
    tab.press_in("Look at {town.label}", "enter")
    [card, date, grid] = ["#prospects", "text.arrival", ".grid"].map(
      name => tab.bounding_box(css(name))
    ) else panic("there are three")
    expect card.x < date.x and date.x + date.width < card.x + card.width
    expect date.y + date.height <= grid.y
    if tab.count(css("path.arrival")) == 1 {
      mark = tab.bounding_box(css("path.arrival"))
      expect mark.x + mark.width < date.x or date.x + date.width < mark.x
    }
  }
}

test "a card explains each temper" {
  tab = open_after([])
  var seen = Set<Text>()
  for town in Town.all {
    tab.click("Look at {town.label}")
    seen.add(tab.texts(css("#prospects p"))[1])
  }

  expect seen.size == 4 and seen.has("Sober: they take things as they come.")
  expect seen.has("Credulous: they’re slow to anger.")
  expect seen.has("Quarrelsome: they’re quick to anger.")
}

test "a card gives no date for her coming once the journey is over" {
  tab = open_after(List.filled(56, :rest(:field)))
  expect tab.texts(css("#prospects h2")) == ["Avignon"] and tab.count(css(".arrival")) == 0
  tab.click("Look at Marseille")
  expect tab.texts(css("text.arrival")) == ["She’s here"]
}

// Tries to take her there by the rules. Running out of time on the way doesn't count against it,
// since a late date is how the card warns of that.
fn could_set_out_for(take journey: Journey, town: Town) -> Bool {
  while journey.town() != town {
    next = match journey.giraffe.place {
      :in_town(here) => roads.route(here, town)[0].to
      :on_road(_, to, _) => to
    }

    step_toward(edit journey, next) catch _ { return false }
    if journey.ending == :too_late { break }
  }

  true
}

test "on a journey's last days, a card marks her coming to just the towns that she can go to" {
  set_time_limit(120s)
  tab = open_after([])
  var seen = Set<(Bool, Bool)>()
  for seed in 0..4 {
    moves = moves_of(model.play_both(seed))
    for count in moves.size - 4..=moves.size {
      game = Game { seed, moves: moves[..count] }
      journey = game.latest()
      save_elsewhere(tab, game)
      for town in Town.all.filter(other => distances.stages_to(journey, other) <= 4) {
        tab.press_in("Look at {town.label}", "enter")
        is_marked = tab.count(css("text.arrival")) == 1
        expect (town, is_marked) == (town, could_set_out_for(journey, town))
        seen.add((journey.ending is none, is_marked))
      }
    }
  }

  expect seen.size == 4
}

test "through random journeys with stops, every card has her date and says how far it looks" {
  set_time_limit(120s)
  tab = open_after([])
  var seen = Set<Int>()
  for seed in 0..2 {
    for journey in model.planned_moments(seed).chunks(25).map(moments => moments[0]) {
      if not journey.can_plan() { break }
      jump_to(tab, seed, journey)
      lines = plain_timetable(journey)
      days = List.filled_by(18, ahead => journey.day + ahead)
      for town in Town.all.filter(other => other != journey.town()) {
        day = lines.first_where(line => line.0 == town)?.1 else plain_arrival(journey, town)
        expect (town, card_date(tab, town.label)) == (town, "She’d come about {almanac.date(day)}")
        expect (town, tab.count(css("path.arrival")) == 1) == (town, days.has(day))
        is_empty = days.all(other => talk.in_town(journey.rumors, town, other * 24).excitement == 0)
        expect tab.texts(css("text.quiet"))
          == if is_empty { ["No excitement by {almanac.date(days[17])}."] } else { [] }
        seen.add(day - journey.day)
      }
    }
  }

  expect seen.has(17) and seen.has(18)
}

test "a town's card adds it as a stop, once, unless it's Paris" {
  tab = open_after([])
  for town in ["Lyon", "Dijon"] {
    tab.click("Look at {town}")
    tab.click("Add stop")
  }

  expect tab.is_disabled("Stop 2") and stops(tab) == ["Lyon", "Dijon"]
  tab.click("Look at Paris")
  expect tab.count(css("#prospects button")) == 0
}

test "a card offers no stop on the road into Paris" {
  var game = planned([], rested_in_fontainebleau())
  game.moves.push(:walk(:paris))
  tab = open_game(game)
  tab.click("Look at Orléans")
  expect tab.count(css("#prospects button")) == 0 and tab.count(css(".route path")) == 1
}
