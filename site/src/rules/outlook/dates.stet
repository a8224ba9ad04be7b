// When she'd come to each town. None of it counts rain that isn't shown yet.
import ../almanac { Almanac, forecast_days }
import ../crowd { Mood }
import ../giraffe { Giraffe }
import ../itinerary { Stop, Visit }
import ../journey { Journey }
import ../rumor { Rumor, hours_per_day }
import ../talk { Percent }
import ../towns { Town }
import ./distances { shortest_way }

pub fn can_go_to(journey: Journey, town: Town) -> Bool {
  if journey.ending is not none { return journey.town() == town }
  town == :paris or journey.can_plan()
}

// The giraffe alone is moved, since a date can be past the deadline at which a journey ends.
data Rehearsal { weather: Almanac, day: Int, animal: Giraffe, counts_as_fed: Bool = false }

// Returns whether it's raining.
fn Rehearsal.begin_day(edit self) -> Bool {
  if @counts_as_fed and @animal.hay == 0 { @animal.load_hay(1) }
  @day += 1
  @weather.is_raining(@day - 1)
}

fn Rehearsal.stay(edit self, stop: Stop) {
  for _ in 0..stop.waiting {
    is_raining = @begin_day()
    @animal.rest(:field, is_raining)
  }

  for _ in 0..stop.showings {
    _ = @begin_day()
    @animal.pose(Mood.delighted.strain)
  }
}

fn Rehearsal.walk_to(edit self, town: Town) {
  while @animal.place != :in_town(town) {
    is_raining = @begin_day()
    if @animal.road_to(town) is none { panic("her way follows the roads") }
    if @animal.is_tired() {
      @animal.rest(:field, is_raining)
    } else {
      @animal.walk(town, is_raining)
    }
  }
}

// She comes on `day`, and is first shown on the morning of `opening_day`, after any waiting.
pub data Arrival { town: Town, day: Int, opening_day: Int }

// How excited this news would have made the town on the morning of her opening day.
pub fn Arrival.excitement(self, rumors: [Rumor]) -> Percent {
  talk.in_town(rumors, @town, @opening_day * hours_per_day).excitement
}

// The same for Paris's astonishment, which is none for any other town.
pub fn Arrival.astonishment(self, rumors: [Rumor]) -> Percent? {
  if @town == :paris { talk.astonishment(rumors, @opening_day * hours_per_day) } else { none }
}

// When she'd come to each town if she left after `first_stay`, bought nothing, rested in a field
// when tired, and met only calm crowds. From the next town on, she counts as fed.
fn arrivals(journey: Journey, first_stay: Stop?, way: [Visit]) -> List<Arrival> {
  // Every date is worked out here, so this is the one place that has to hide the later weather.
  weather = journey.foreseen().almanac
  var rehearsal = Rehearsal { weather, day: journey.day, animal: journey.giraffe }
  if first_stay is some(stop) { rehearsal.stay(stop) }

  var found = List<Arrival>()
  for visit in way {
    town = visit.hop.to
    stay = visit.stop else Stop { town, waiting: 0, showings: 1 }
    rehearsal.walk_to(town)
    found.push(Arrival { town, day: rehearsal.day, opening_day: rehearsal.day + stay.waiting })
    rehearsal.counts_as_fed = true
    rehearsal.stay(stay)
  }

  found
}

// Each town ahead on her route, as often as she comes to it.
pub fn timetable(journey: Journey) -> List<Arrival> {
  arrivals(journey, journey.itinerary.current(journey.giraffe.place), journey.route())
}

// The town that she's in is dated today, and has any waiting that's left if it's the first stop.
// A town off the route is dated as if she left for it now, by the shortest way.
pub fn first_arrival(journey: Journey, town: Town) -> Arrival {
  if journey.town() == town {
    waiting = journey.itinerary.current(journey.giraffe.place)?.waiting else 0
    return Arrival { town, day: journey.day, opening_day: journey.day + waiting }
  }

  if timetable(journey).first_where(arrival => arrival.town == town) is some(first) { return first }
  arrivals(journey, none, shortest_way(journey, town)).last() else panic("she isn't there yet")
}

pub fn likely_arrival(journey: Journey, town: Town) -> Int { first_arrival(journey, town).day }

// The last day of weather that's shown, if her date for Paris is later and so leaves out some rain.
pub fn rain_left_out_after(journey: Journey) -> Int? {
  claim (result is none) == (likely_arrival(journey, :paris) <= journey.day + 6)
  claim if result is some(last) {
    every day: Int {
      journey.foreseen().almanac.is_raining(day)
        == (day <= last and journey.almanac.is_raining(day))
    }
  }

  last_shown = journey.day + forecast_days - 1
  if likely_arrival(journey, :paris) > last_shown { last_shown } else { none }
}
