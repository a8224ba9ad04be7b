import ./game { Game }
import ./model
import ./verdict { wettest_seeds }

expect next_city(Journey(1)) == :avignon
expect likely_arrival(Journey(1), :marseille) == 0

// That's six stages, showings at Aix and Avignon, and two rests.
expect likely_arrival(Journey(1), :valence) == 10

// Nîmes and Avignon are only a day from Arles, which is too soon for a rumor to work.
expect next_city(Game { seed: 1, moves: [:walk(:arles), :walk(:arles)] }.latest()) == :grenoble

test "the climb to Gap is too much for her in one go" {
  at_aix = Game { seed: 1, moves: [:walk(:aix)] }.latest()
  expect stages_before_tiring(at_aix, :gap) == 2
  expect stages_before_tiring(at_aix, :avignon) is none
}

test "from the road, the way back is through the town ahead" {
  climbing = Game { seed: 1, moves: [:walk(:aix), :walk(:gap)] }.latest()
  expect stages_to(climbing, :gap) == 2 and stages_to(climbing, :aix) == 5
}

// The journey before each move of a random game.
fn moments(seed: Int) -> List<Journey> {
  var journey = Journey(seed)
  model.play_both(seed).journal.map(entry => {
    before = copy journey
    journey.play(entry.move)
    before
  })
}

// The day on which she does get to a town that's one road away, or none if the journey ends first.
fn real_arrival(take journey: Journey, town: Town) -> Int? {
  while journey.town() != town {
    if not journey.allows(:rest(:field)) { return none }
    journey.play(if journey.allows(:walk(town)) { :walk(town) } else { :rest(:field) })
  }

  journey.day
}

fn expect_next_dates_kept(seed: Int) {
  for journey in moments(seed) {
    for town in Town.all.filter(other => journey.giraffe.road_to(other) is not none) {
      promised = likely_arrival(journey, town)
      if promised <= journey.day + 7 and real_arrival(journey, town) is some(day) {
        expect (journey.day, town, promised) == (journey.day, town, day)
      }
    }
  }
}

test "she comes to her next town on its date, if that's at most a week off" (seed: Int) {
  expect_next_dates_kept(seed)
}

// The estimate written again from README.md's words, with its own figures.
pub fn plain_arrival(journey: Journey, town: Town) -> Int {
  (from, next, walked) = match journey.giraffe.place {
    :in_town(here) => (here, roads.route(here, town).first()?.to else return journey.day, 0)
    :on_road(start, end, stages) => (start, end, stages)
  }

  animal = journey.giraffe
  var day = journey.day, fatigue = Int(animal.fatigue), coat = Int(animal.coat)
  for i, hop in [roads.Hop { from, to: next }] + roads.route(next, town) {
    road = roads.between(hop.from, hop.to) else panic("a route follows the roads")
    var stages = road.stages - (if i == 0 { walked } else { 0 })
    if i > 0 { (day, fatigue) = (day + 1, min(12, fatigue + 1)) }
    while stages > 0 {
      if fatigue < 8 {
        (stages, fatigue) = (stages - 1, fatigue + (if road.is_steep { 3 } else { 2 }))
      } else {
        fatigue -= 4
      }

      if i == 0 and day - journey.day >= animal.hay { fatigue += 2 }
      if day - journey.day < 7 and journey.almanac.is_raining(day) {
        if coat == 0 { fatigue += 2 } else { coat -= 1 }
      }

      (day, fatigue) = (day + 1, min(12, fatigue))
    }
  }

  day
}

fn expect_plain_dates(seed: Int) {
  for journey in moments(seed) {
    for town in Town.all {
      expect (journey.day, town, likely_arrival(journey, town))
        == (journey.day, town, plain_arrival(journey, town))
    }
  }
}

test "her date for every town agrees with a plain estimate" (seed: Int) { expect_plain_dates(seed) }

test "her dates are as good on the wettest journeys" {
  set_time_limit(120s)
  for seed in wettest_seeds {
    expect_next_dates_kept(seed)
    expect_plain_dates(seed)
  }
}
