import ../../testing/journeys { planned, stops_at, walk_to, wettest_seeds }
import ../../testing/model
import ../../testing/plain_dates { plain_arrival, plain_timetable }
import ../game { Game }

expect likely_arrival(Journey(1), :marseille) == 0

// That's six stages, showings at Aix and Avignon, and two rests.
expect likely_arrival(Journey(1), :valence) == 10

fn dates(game: Game) -> List<Text> {
  timetable(game.latest()).map(arrival => "{arrival.town.label} {almanac.date(arrival.day)}")
}

test "the dates follow her route, with each stop's showings" {
  expect dates(planned(stops_at([:lyon, :dijon]))) == [
    "Aix 21 May", "Avignon 24 May", "Valence 30 May", "Lyon 4 June", "Chalon 10 June",
    "Dijon 14 June", "Troyes 22 June", "Paris 29 June",
  ]

  unshown = [Town.lyon, :dijon].map(town => Stop { town, showings: 0 })
  expect dates(planned(unshown)).last() == "Paris 26 June"
}

test "a later stop's waiting isn't spent while she's passing through it" {
  journey = planned([Stop { town: :gap }, Stop { town: :aix, waiting: 3 }]).latest()
  [passing, _, stopping, ..] = timetable(journey) else panic("the route is too short")
  expect (passing.town, passing.day, passing.opening_day) == (Town.aix, 1, 1)
  expect (stopping.town, stopping.opening_day) == (Town.aix, stopping.day + 3)
  expect first_arrival(journey, :aix) == passing
}

test "her wait in the first stop doesn't delay a town off the route, or the one that she's in" {
  journey = planned([Stop { town: :marseille, waiting: 2, showings: 0 }]).latest()
  expect [Town.arles, :toulon, :marseille].map(town => likely_arrival(journey, town)) == [4, 2, 0]
}

// The journey before each move of a random game.
fn moments(seed: Int) -> List<Journey> {
  var journey = Journey(seed)
  model.play_both(seed).journal.map(entry => {
    before = copy journey
    journey.play(entry.move)
    before
  })
}

// The day on which she does get to a town that's one road away, or none if the journey ends first.
fn real_arrival(take journey: Journey, town: Town) -> Int? {
  if journey.town() == :paris { return none }
  walk_to(edit journey, town)
  if journey.town() == town { journey.day } else { none }
}

fn expect_next_dates_kept(seed: Int) {
  for journey in moments(seed) {
    for town in Town.all.filter(other => journey.giraffe.road_to(other) is not none) {
      promised = likely_arrival(journey, town)
      if promised <= journey.day + 7 and real_arrival(journey, town) is some(day) {
        expect (journey.day, town, promised) == (journey.day, town, day)
      }
    }
  }
}

test "she comes to her next town on its date, if that's at most a week off" (seed: Int) {
  expect_next_dates_kept(seed)
}

fn expect_plain_dates(seed: Int) {
  for journey in moments(seed) {
    for town in Town.all {
      expect (journey.day, town, likely_arrival(journey, town))
        == (journey.day, town, plain_arrival(journey, town))
    }
  }
}

test "her date for every town agrees with a plain estimate" (seed: Int) { expect_plain_dates(seed) }

test "on the wettest journeys, her dates agree with a plain estimate, and she keeps the next one" {
  set_time_limit(120s)
  for seed in wettest_seeds {
    expect_next_dates_kept(seed)
    expect_plain_dates(seed)
  }
}

fn expect_plain_timetable(journey: Journey) {
  lines = plain_timetable(journey)
  expect timetable(journey).map(arrival => (arrival.town, arrival.day, arrival.opening_day))
    == lines
  for town in Town.all {
    listed = lines.first_where(line => line.0 == town and town != journey.town())
    expect (town, likely_arrival(journey, town))
      == (town, listed?.1 else plain_arrival(journey, town))
  }
}

// Rests until she has no waiting left, and returns the day.
fn end_of_waiting(take journey: Journey) -> Int? {
  while journey.itinerary.current(journey.giraffe.place) is some(stop) and stop.waiting > 0 {
    journey.play(:rest(:field))
  }

  if journey.ending is none { journey.day } else { none }
}

// A rumor's forecast for a town is for this morning, whether she's in it or it's ahead.
fn expect_opening_days(journey: Journey) {
  lines = plain_timetable(journey)
  for town in Town.all {
    due = if town == journey.town() {
      end_of_waiting(journey) else continue
    } else {
      lines.first_where(line => line.0 == town)?.2 else plain_arrival(journey, town)
    }

    expect (town, first_arrival(journey, town).opening_day) == (town, due)
  }
}

// Does just what the dates suppose, unless a crowd isn't calm or the journey ends.
fn expect_first_date_kept(take journey: Journey) {
  next = timetable(journey).first() else return
  if next.day > journey.day + 7 { return }
  while journey.itinerary.current(journey.giraffe.place) is some(stop)
      and stop.waiting + stop.showings > 0 {
    if stop.waiting == 0 and journey.showing(stop.town, 4).mood is :angry | :rioting { return }
    journey.play(if stop.waiting > 0 { :rest(:field) } else { :show(4) })
  }

  if real_arrival(journey, next.town) is some(day) {
    expect (next.town, day) == (next.town, next.day)
  }
}

fn expect_planned_dates(seed: Int) {
  for journey in model.planned_moments(seed) {
    expect_plain_timetable(journey)
    expect_opening_days(journey)
    expect_first_date_kept(journey)
  }
}

test "with stops, her dates agree with a plain estimate, and she keeps the next one" (seed: Int) {
  set_time_limit(120s)
  expect_planned_dates(seed)
}

test "on the wettest journeys with stops, her dates agree with a plain estimate, and she keeps the next one" {
  set_time_limit(120s)
  for seed in wettest_seeds { expect_planned_dates(seed) }
}
