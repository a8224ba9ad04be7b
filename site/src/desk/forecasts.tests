// What the buttons promise is compared with what their moves do, all through random journeys.
import test_tabs { BrowserTab, css }
import ../rules/box_office { Price }
import ../rules/game { Game }
import ../rules/giraffe { Lodging }
import ../rules/journey { Journey, Move }
import ../rules/rumor { Courier, Rumor }
import ../rules/talk
import ../rules/towns { Town }
import ../rules/wagons
import ../testing/helpers {
  figures, hint, jump_to, late_warnings, open_after, open_gates, paris_warnings, save_elsewhere,
  saved_game,
}
import ../testing/journeys { step_toward }
import ../testing/model
import ../testing/plain_dates { plain_arrival, plain_timetable }

with test_tabs

// Puts the page at each morning of a few journeys on which she has just come to a town.
fn on_each_arrival(check: fn(BrowserTab, Journey, Town), journeys: Int = 4) {
  tab = open_after([])
  for seed in 0..journeys {
    var game = Game { seed }
    for entry in model.play_both(seed).journal {
      game.moves.push(entry.move)
      journey = game.latest()
      town = journey.town() else continue
      if entry.move is not :walk(_) or not journey.allows(:rest(:field)) { continue }
      save_elsewhere(tab, game)
      check(tab, journey, town)
    }
  }
}

fn fatigue_after(take journey: Journey, move: Move) -> Int {
  journey.play(move)
  journey.giraffe.fatigue
}

test "a showing and each rest leave her as tired as their buttons say" {
  set_time_limit(120s)
  var bales_seen = Set<Int>()
  on_each_arrival((tab, journey, town) => {
    before = journey.giraffe.fatigue
    price = Price(town.top_price / 2)
    if journey.showing(town, price).crowd > 0 {
      bales_seen.add(journey.giraffe.hay)
      (_, promised) = hint(tab, open_gates).cut_text("Fatigue ")
      expect promised == "+{fatigue_after(journey, :show(price)) - before}."
    }

    tab.click("Travel")
    for lodging in Lodging.all.filter(other => journey.allows(:rest(other))) {
      expect hint(tab, lodging.label)
        == "Fatigue {before} → {fatigue_after(journey, :rest(lodging))}"
    }
  })

  expect bales_seen.has(0) and bales_seen.has(1)
}

// Takes her there, resting only when she must, and gives the journey on each morning of the way.
fn mornings_to(take journey: Journey, to: Town) -> List<Journey> {
  var mornings = List<Journey>()
  while journey.ending is none and journey.town() != to {
    mornings.push(journey)
    step_toward(edit journey, to)
  }

  mornings
}

test "a road's button warns just when she'd tire or go hungry on it" {
  set_time_limit(120s)
  var warnings_seen = Set<(Bool, Bool)>()
  on_each_arrival((tab, journey, _) => {
    tab.click("Travel")
    for to in Town.all.filter(other => journey.allows(:walk(other))) {
      said = hint(tab, "To {to.label}")
      mornings = mornings_to(journey, to)
      tires_after = mornings.find_where(morning => morning.giraffe.is_tired())
      goes_hungry = mornings.any(morning => morning.giraffe.hay == 0)
      expect (said, said.contains("Not enough hay!")) == (said, goes_hungry)
      expect said.contains("tire") == (tires_after is not none)
      if tires_after is some(stages) { expect said.contains("She’ll tire after {stages}.") }
      warnings_seen.add((tires_after is not none, goes_hungry))
    }
  })

  expect warnings_seen.size == 4
}

table reach_of(courier: Courier) -> Int {
  :admirers  => 3
  :grumblers => 6
  else       => 10
}

// Compares what the page says of a showing's news, and of its cost in Paris, with the news that the
// showing makes. Returns that news, and whether it costs anything.
fn expect_news_forecast(tab: BrowserTab, journey: Journey, move: Move) -> (List<Rumor>, Bool) {
  // The warning goes by the weather that's shown before the day begins.
  var shown = journey.foreseen()
  shown.play(move)
  news = shown.rumors[journey.rumors.size..]
  loss = 100 - talk.astonishment(news, plain_arrival(shown, :paris) * 24)
  points = min(loss, journey.astonishment())

  said = hint(tab, open_gates)
  expect [3, 6, 10].filter(reach => said.contains(" {reach} stages"))
    == news.map(rumor => reach_of(rumor.courier))
  expect paris_warnings(tab)
    == if loss == 0 { [] } else { ["Paris will lose about {points} points of astonishment."] }
  (news, loss > 0)
}

test "at any price, a showing says how far its news goes and what it will have cost in Paris" {
  set_time_limit(120s)
  var seen = Set<(Courier, Bool)>()
  on_each_arrival((tab, journey, town) => {
    for price in [2, town.top_price / 2, town.top_price * 2 / 3] {
      tab.type("Admission", "{price}")
      (news, costs) = expect_news_forecast(tab, journey, :show(Price(price)))
      for rumor in news { seen.add((rumor.courier, costs)) }
    }
  }, journeys: 11)

  expect seen.size == 6
}

// Opens the gates, and compares all that the page forecast with the game that it then saves.
fn expect_forecast_kept(
  tab: BrowserTab,
  before: Journey,
  town: Town,
  price: Price,
  to: Town,
) -> Journey {
  move = Move.showing(price, to)
  (news, _) = expect_news_forecast(tab, before, move)
  forecast = tab.texts(css("#forecast dd"))[1..]
  said = hint(tab, open_gates)
  tab.click(open_gates)
  tab.click("Skip ahead")
  after = saved_game(tab).latest()
  locals = after.box_office.paid(town) - before.box_office.paid(town)
  passengers = after.box_office.paid(to) - before.box_office.paid(to)
  mood = after.journal.last()?.showing?.mood else panic("she wasn't shown")
  expect forecast == [
    (locals + passengers).with_commas(),
    "{passengers}",
    if locals + passengers == 0 { "–" } else { mood.label },
    "{(after.purse - before.purse).with_commas()} fr",
  ]
  expect figures(tab)[1] == "{after.purse.with_commas()} fr"
  if locals + passengers > 0 {
    expect said.ends_with("Fatigue +{after.giraffe.fatigue - before.giraffe.fatigue}.")
  }

  expect after.journal.last()?.move == move and after.rumors[before.rumors.size..] == news
  after
}

test "with wagons, the crowd, its mood, the money and the news are just what the page forecast" {
  set_time_limit(240s)
  var seen = Set<Courier>(), warnings_due_to_wagons = 0
  on_each_arrival((tab, journey, town) => {
    price = Price(town.top_price / 2)
    offers = wagons.on_offer(town).filter(((_, cost)) => cost <= journey.purse)
    (to, _) = offers.max_by(((other, _)) => journey.showing(other, price).crowd) else return
    tab.click("Show her")
    tab.type("Admission", "{price}")
    warnings_without = paris_warnings(tab)
    tab.click(to.label)
    if paris_warnings(tab) != warnings_without { warnings_due_to_wagons += 1 }
    after = expect_forecast_kept(tab, journey, town, price, to)
    for rumor in after.rumors[journey.rumors.size..] { seen.add(rumor.courier) }
  }, journeys: 11)

  expect seen.size == 3 and warnings_due_to_wagons > 0
}

// Holds the showing, and counts how far the plain estimate for Paris is then past 15 July.
fn days_late_after(take journey: Journey, move: Move) -> Int {
  journey.play(move)
  (plain_timetable(journey).last()?.1 else 0) - 56
}

test "through random journeys with stops, a showing warns just when it would leave her late" {
  set_time_limit(240s)
  tab = open_after([])
  var seen = Set<Text>()
  for seed in 0..12 {
    for journey in model.planned_moments(seed).chunks(4).map(moments => moments[0]) {
      town = journey.town() else continue
      offers = wagons.on_offer(town).filter(((_, cost)) => cost <= journey.purse)
      price = Price(1 + journey.journal.size % town.top_price)
      to = offers.max_by(((other, _)) => journey.showing(other, price).anger)?.0
      move = Move.showing(price, to)
      late = days_late_after(journey.foreseen(), move)

      // Mornings with days to spare are all alike.
      if late < -2 and town != :paris { continue }
      jump_to(tab, seed, journey)
      tab.type("Admission", "{price}")
      if town != :paris { tab.click(to?.label else "No wagons") }
      due = "After this showing she’d be about {late.with_noun("day", "days")} late."
      expect (seed, journey.day, late_warnings(tab))
        == (seed, journey.day, if late > 0 { [due] } else { [] })

      if town == :paris { seen.add("her debut") }
      if late == 0 { seen.add("just in time") }
      if late == 1 { seen.add("just late") }
      if late <= 0 { continue }
      if journey.day == 55 { seen.add("the last day") }
      if journey.itinerary.current(journey.giraffe.place) is not none { seen.add("in a stop") }
      if late != days_late_after(journey, move) { seen.add("later rain") }
      if late != days_late_after(journey.foreseen(), :show(price)) { seen.add("angry passengers") }
    }
  }

  expect seen.size == 7
}
