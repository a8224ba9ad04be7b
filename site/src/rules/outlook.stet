// What the page tells a player about the days ahead. None of it counts rain that isn't shown yet.
import ./almanac { Almanac, forecast_days, last_day }
import ./box_office { Price }
import ./crowd { Mood }
import ./giraffe { Giraffe }
import ./itinerary { Itinerary, Stop, Visit }
import ./journey { Journey, Move }
import ./roads
import ./rumor { Rumor, hours_per_day }
import ./talk
import ./towns { Town }

// How many stages she'd walk toward a town before refusing, or none if she'd get there.
pub fn stages_before_tiring(journey: Journey, to: Town) -> Int? {
  var ahead = journey.foreseen(), stages = 0
  while not ahead.giraffe.is_tired() {
    ahead.play(:walk(to)) catch _ { return none }
    if ahead.town() == to { return none }
    stages += 1
  }

  stages
}

// Whether her hay would run out on the road to a town. She eats on the days that she rests, too.
pub fn goes_hungry(journey: Journey, to: Town) -> Bool {
  var ahead = journey.foreseen()
  while ahead.town() != to {
    has_hay = ahead.giraffe.hay > 0
    ahead.play(if ahead.giraffe.is_tired() { :rest(:field) } else { :walk(to) }) catch _ {
      return false
    }

    if not has_hay { return true }
  }

  false
}

fn shortest_way(journey: Journey, town: Town) -> List<Visit> {
  Itinerary().route(journey.giraffe, town)
}

fn stages_left(journey: Journey, way: [Visit]) -> Int {
  walked = if journey.giraffe.place is :on_road(_, _, stages) { stages } else { 0 }
  way.sum(visit => visit.hop.stages()) - walked
}

pub fn stages_to(journey: Journey, town: Town) -> Int {
  stages_left(journey, shortest_way(journey, town))
}

pub fn stages_on_route(journey: Journey) -> Int { stages_left(journey, journey.route()) }

pub fn can_go_to(journey: Journey, town: Town) -> Bool {
  if journey.ending is not none { return journey.town() == town }
  town == :paris or journey.can_plan()
}

// The giraffe alone is moved, since a date can be past the deadline at which a journey ends.
data Rehearsal { weather: Almanac, day: Int, animal: Giraffe, counts_as_fed: Bool = false }

// Returns whether it's raining.
fn Rehearsal.begin_day(edit self) -> Bool {
  if @counts_as_fed and @animal.hay == 0 { @animal.load_hay(1) }
  @day += 1
  @weather.is_raining(@day - 1)
}

fn Rehearsal.stay(edit self, stop: Stop) {
  for _ in 0..stop.waiting {
    is_raining = @begin_day()
    @animal.rest(:field, is_raining)
  }

  for _ in 0..stop.showings {
    _ = @begin_day()
    @animal.pose(Mood.delighted.strain)
  }
}

fn Rehearsal.walk_to(edit self, town: Town) {
  while @animal.place != :in_town(town) {
    is_raining = @begin_day()
    if @animal.road_to(town) is none { panic("her way follows the roads") }
    if @animal.is_tired() {
      @animal.rest(:field, is_raining)
    } else {
      @animal.walk(town, is_raining)
    }
  }
}

// She comes on `day`, and is first shown on the morning of `opening_day`, after any waiting.
pub data Arrival { town: Town, day: Int, opening_day: Int }

// When she'd come to each town if she left after `first_stay`, bought nothing, rested in a field
// when tired, and met only calm crowds. From the next town on, she counts as fed.
fn arrivals(journey: Journey, first_stay: Stop?, way: [Visit]) -> List<Arrival> {
  weather = journey.foreseen().almanac
  var rehearsal = Rehearsal { weather, day: journey.day, animal: journey.giraffe }
  if first_stay is some(stop) { rehearsal.stay(stop) }

  var found = List<Arrival>()
  for visit in way {
    town = visit.hop.to
    stay = visit.stop else Stop { town, waiting: 0, showings: 1 }
    rehearsal.walk_to(town)
    found.push(Arrival { town, day: rehearsal.day, opening_day: rehearsal.day + stay.waiting })
    rehearsal.counts_as_fed = true
    rehearsal.stay(stay)
  }

  found
}

// Each town ahead on her route, as often as she comes to it.
pub fn timetable(journey: Journey) -> List<Arrival> {
  arrivals(journey, journey.itinerary.current(journey.giraffe.place), journey.route())
}

// The town that she's in is dated today, and has any waiting that's left if it's the first stop.
// A town off the route is dated as if she left for it now, by the shortest way.
pub fn first_arrival(journey: Journey, town: Town) -> Arrival {
  seen = journey.foreseen()
  if seen.town() == town {
    waiting = seen.itinerary.current(seen.giraffe.place)?.waiting else 0
    return Arrival { town, day: seen.day, opening_day: seen.day + waiting }
  }

  if timetable(seen).first_where(arrival => arrival.town == town) is some(first) { return first }
  arrivals(seen, none, shortest_way(seen, town)).last() else panic("she isn't there yet")
}

pub fn likely_arrival(journey: Journey, town: Town) -> Int { first_arrival(journey, town).day }

// The last day of weather that's shown, if her date for Paris is later and so leaves out some rain.
pub fn rain_left_out_after(journey: Journey) -> Int? {
  claim (result is none) == (likely_arrival(journey, :paris) <= journey.day + 6)
  claim if result is some(last) {
    every day: Int {
      journey.foreseen().almanac.is_raining(day)
        == (day <= last and journey.almanac.is_raining(day))
    }
  }

  last_shown = journey.day + forecast_days - 1
  if likely_arrival(journey, :paris) > last_shown { last_shown } else { none }
}

// How far past 15 July her date for Paris would be once a showing is over, or none if she'd be in
// time. Her debut may run into 16 July, and that isn't late.
pub fn days_late_after_showing(journey: Journey, price: Price, wagons_to: Town? = none) -> Int? {
  shown = try journey.foreseen_after_showing(price, wagons_to)
  if shown.town() == :paris { return none }
  arrival = likely_arrival(shown, :paris)
  if arrival > last_day { arrival - last_day } else { none }
}

// What this news alone will have cost in Paris by her date there, or none if she'd get there first.
pub fn loss_to_rumor(journey: Journey, rumor: Rumor) -> Int? {
  claim if result is some(points) { points <= journey.astonishment() }

  loss_by(likely_arrival(journey, :paris), rumor, journey.astonishment())
}

// The same for the news that a showing would make, after which she leaves later and more tired.
pub fn loss_to_showing(journey: Journey, price: Price, wagons_to: Town? = none) -> Int? {
  claim if result is some(points) { points <= journey.astonishment() }

  shown = try journey.foreseen_after_showing(price, wagons_to)
  news = try shown.rumors.get(journey.rumors.size)
  loss_by(likely_arrival(shown, :paris), news, journey.astonishment())
}

// Paris can't lose more astonishment than it has.
fn loss_by(day: Int, rumor: Rumor, astonishment: Int) -> Int? {
  spoiled = talk.spoiled_by(rumor, day * hours_per_day)
  if spoiled == 0 { none } else { min(spoiled, astonishment) }
}

// The nearest city to the north that news still has time to get to before she does.
pub fn next_city(journey: Journey) -> Town {
  last_town = match journey.giraffe.place {
    :in_town(town) | :on_road(town, _, _) => town
  }

  ahead = Town.all.filter(town => {
    town.is_city and town.y < last_town.y and roads.distance(last_town, town) > 1
  })

  ahead.min_by(town => (stages_to(journey, town), town.y)) else :paris
}

// Two journeys that differ only in weather that isn't shown yet get the same forecasts.
pub proof fn no_forecast_gives_away_the_weather(one: Journey, other: Journey, town: Town) {
  require identical(one.foreseen(), other.foreseen())

  claim timetable(one) == timetable(other)
  claim if first_arrival(one, town) returns arrival { arrival == first_arrival(other, town) }
  claim likely_arrival(one, town) == likely_arrival(other, town)
  claim rain_left_out_after(one) == rain_left_out_after(other)
  claim stages_before_tiring(one, town) == stages_before_tiring(other, town)
  claim goes_hungry(one, town) == goes_hungry(other, town)
  claim every rumor: Rumor { loss_to_rumor(one, rumor) == loss_to_rumor(other, rumor) }
  claim every price: Price {
    every wagons_to: Town? {
      loss_to_showing(one, price, wagons_to: wagons_to)
        == loss_to_showing(other, price, wagons_to: wagons_to)
    }
  }

  claim every price: Price {
    every wagons_to: Town? {
      days_late_after_showing(one, price, wagons_to: wagons_to)
        == days_late_after_showing(other, price, wagons_to: wagons_to)
    }
  }
}

// For the proof below, this really makes a move, with the weather as it was shown that morning.
fn after(journey: Journey, move: Move) -> Journey? {
  var played = journey.foreseen()
  played.play(move) catch _ { return none }
  played
}

// Day 56 is 15 July.
pub proof fn no_showing_makes_her_late_unwarned(journey: Journey, price: Price, wagons_to: Town?) {
  claim if after(journey, Move.showing(price, wagons_to)) returns some(shown)
      and likely_arrival(shown, :paris) returns date
      and days_late_after_showing(journey, price, wagons_to: wagons_to) returns warning {
    if date > 56 and journey.town() != :paris { warning == date - 56 } else { warning is none }
  }

  if after(journey, Move.showing(price, wagons_to)) returns some(shown)
      and journey.foreseen_after_showing(price, wagons_to) returns some(forecast) {
    prove shown.day == journey.day + 1
    prove forecast.day == journey.day + 1
    prove identical(shown.almanac, forecast.almanac)

    // The forecast leaves her just as tired, and with the same stops, as the showing does.
    prove identical(shown.giraffe, forecast.giraffe)
    prove identical(shown.itinerary, forecast.itinerary)
    money_makes_no_difference(shown, forecast)
  }
}

proof fn money_makes_no_difference(one: Journey, other: Journey) {
  require one.day == other.day and identical(one.almanac, other.almanac)
  require identical(one.giraffe, other.giraffe) and identical(one.itinerary, other.itinerary)

  claim likely_arrival(one, :paris) == likely_arrival(other, :paris)
}
