// What the page tells a player about the days ahead. None of it counts rain that isn't shown yet.
import ./box_office { Price }
import ./crowd { Mood }
import ./giraffe { Giraffe }
import ./journey { Journey }
import ./roads
import ./rumor { Rumor, hours_per_day }
import ./talk
import ./towns { Town }

// How many stages she'd walk toward a town before refusing, or none if she'd get there.
pub fn stages_before_tiring(journey: Journey, to: Town) -> Int? {
  var ahead = journey.foreseen(), stages = 0
  while not ahead.giraffe.is_tired() {
    ahead.play(:walk(to)) catch _ { return none }
    if ahead.town() == to { return none }
    stages += 1
  }

  stages
}

// Whether her hay would run out on the road to a town. She eats on the days that she rests, too.
pub fn goes_hungry(journey: Journey, to: Town) -> Bool {
  var ahead = journey.foreseen()
  while ahead.town() != to {
    has_hay = ahead.giraffe.hay > 0
    ahead.play(if ahead.giraffe.is_tired() { :rest(:field) } else { :walk(to) }) catch _ {
      return false
    }

    if not has_hay { return true }
  }

  false
}

// The towns that she'd come to on the way to one, each with the stages that it's on from the last.
fn way_to(journey: Journey, town: Town) -> List<(Town, Int)> {
  var way = List<(Town, Int)>()
  start = match journey.giraffe.place {
    :in_town(here) => here
    :on_road(from, to, walked) => {
      if roads.between(from, to) is some(road) { way.push((to, road.stages - walked)) }
      to
    }
  }

  for hop in roads.route(start, town) {
    if roads.between(hop.from, hop.to) is some(road) { way.push((hop.to, road.stages)) }
  }

  way
}

pub fn stages_to(journey: Journey, town: Town) -> Int {
  way_to(journey, town).sum(((_, stages)) => stages)
}

pub fn can_go_to(journey: Journey, town: Town) -> Bool {
  if journey.ending is not none { return journey.town() == town }
  town == :paris or journey.can_plan()
}

fn keep_fed(edit animal: Giraffe) {
  if animal.hay == 0 { animal.load_hay(1) }
}

// The day on which she'd arrive if she left now, bought nothing, rested in a field when tired, and
// were shown once to a calm crowd in each town on the way. From the next town on, she counts as
// fed. This moves the giraffe alone, since a date can be past the deadline at which a journey ends.
pub fn likely_arrival(journey: Journey, town: Town) -> Int {
  weather = journey.foreseen().almanac
  var day = journey.day, animal = copy journey.giraffe
  for i, (stop, _) in way_to(journey, town) {
    if i > 0 {
      keep_fed(edit animal)
      animal.pose(Mood.delighted.strain)
      day += 1
    }

    while animal.place != :in_town(stop) {
      if i > 0 { keep_fed(edit animal) }
      if animal.road_to(stop) is none { panic("her way follows the roads") }
      is_raining = weather.is_raining(day)
      if animal.is_tired() {
        animal.rest(:field, is_raining)
      } else {
        animal.walk(stop, is_raining)
      }

      day += 1
    }
  }

  day
}

// What this news alone will have cost in Paris by her date there, or none if she'd get there first.
pub fn loss_to_rumor(journey: Journey, rumor: Rumor) -> Int? {
  claim if result is some(points) { points <= journey.astonishment() }

  loss_by(likely_arrival(journey, :paris), rumor, journey.astonishment())
}

// The same for the news that a showing would make, after which she leaves later and more tired.
pub fn loss_to_showing(journey: Journey, price: Price) -> Int? {
  claim if result is some(points) { points <= journey.astonishment() }

  var shown = journey.foreseen()
  astonishment = shown.astonishment()
  old_news = shown.rumors.size
  shown.play(:show(price)) catch _ { return none }
  loss_by(likely_arrival(shown, :paris), try shown.rumors.get(old_news), astonishment)
}

// Paris can't lose more astonishment than it has.
fn loss_by(day: Int, rumor: Rumor, astonishment: Int) -> Int? {
  spoiled = talk.spoiled_by(rumor, day * hours_per_day)
  if spoiled == 0 { none } else { min(spoiled, astonishment) }
}

// The nearest city to the north that news still has time to get to before she does.
pub fn next_city(journey: Journey) -> Town {
  last_town = match journey.giraffe.place {
    :in_town(town) | :on_road(town, _, _) => town
  }

  ahead = Town.all.filter(town => {
    town.is_city and town.y < last_town.y and roads.distance(last_town, town) > 1
  })

  ahead.min_by(town => (stages_to(journey, town), town.y)) else :paris
}

// Two journeys that differ only in weather that isn't shown yet get the same forecasts.
pub proof fn no_forecast_gives_away_the_weather(one: Journey, other: Journey, town: Town) {
  require identical(one.foreseen(), other.foreseen())

  claim likely_arrival(one, town) == likely_arrival(other, town)
  claim stages_before_tiring(one, town) == stages_before_tiring(other, town)
  claim goes_hungry(one, town) == goes_hungry(other, town)
  claim every rumor: Rumor { loss_to_rumor(one, rumor) == loss_to_rumor(other, rumor) }
  claim every price: Price { loss_to_showing(one, price) == loss_to_showing(other, price) }
}
