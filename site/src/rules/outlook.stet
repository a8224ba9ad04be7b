// What the page tells a player about the days ahead.
import ./giraffe { Lodging, effort, tired_at }
import ./journey { Journey }
import ./roads { Road }
import ./towns { Town }

// How many stages she'd walk toward a town before refusing, or none if she'd get there.
pub fn stages_before_tiring(take journey: Journey, to: Town) -> Int? {
  var stages = 0
  while not journey.giraffe.is_tired() {
    journey.play(:walk(to)) catch _ { return none }
    if journey.town() == to { return none }
    stages += 1
  }

  stages
}

// Whether her hay would run out on the road to a town. She eats on the days that she rests, too.
pub fn goes_hungry(take journey: Journey, to: Town) -> Bool {
  while journey.town() != to {
    has_hay = journey.giraffe.hay > 0
    journey.play(if journey.giraffe.is_tired() { :rest(:field) } else { :walk(to) }) catch _ {
      return false
    }

    if not has_hay { return true }
  }

  false
}

// The roads to a town, each with the stages of it that she has yet to walk.
fn way_to(journey: Journey, town: Town) -> List<(Road, Int)> {
  var way = List<(Road, Int)>()
  start = match journey.giraffe.place {
    :in_town(here) => here
    :on_road(from, to, walked) => {
      if roads.between(from, to) is some(road) { way.push((road, road.stages - walked)) }
      to
    }
  }

  for hop in roads.route(start, town) {
    if roads.between(hop.from, hop.to) is some(road) { way.push((road, road.stages)) }
  }

  way
}

pub fn stages_to(journey: Journey, town: Town) -> Int {
  way_to(journey, town).sum(((_, stages)) => stages)
}

// She goes nowhere once the journey has ended, and nowhere past Paris.
pub fn can_go_to(journey: Journey, town: Town) -> Bool {
  if journey.ending is not none { return journey.town() == town }
  town == :paris or journey.giraffe.place is not :in_town(:paris) | :on_road(_, :paris, _)
}

// The day on which she'd arrive if she left now. It's an estimate, which supposes that she's kept
// fed and dry, rests in a field when she's tired, and is shown once in each town on the way.
pub fn likely_arrival(journey: Journey, town: Town) -> Int {
  var day = journey.day, fatigue = Int(journey.giraffe.fatigue)
  for i, (road, stages) in way_to(journey, town) {
    if i > 0 { (day, fatigue) = (day + 1, fatigue + 1) }
    for _ in 0..stages {
      while fatigue >= tired_at { (day, fatigue) = (day + 1, fatigue - Lodging.field.relief) }
      (day, fatigue) = (day + 1, fatigue + effort(road))
    }
  }

  day
}

// The nearest city to the north that news still has time to get to before she does.
pub fn next_city(journey: Journey) -> Town {
  last_town = match journey.giraffe.place {
    :in_town(town) | :on_road(town, _, _) => town
  }

  ahead = Town.all.filter(town => {
    town.is_city and town.y < last_town.y and roads.distance(last_town, town) > 1
  })

  ahead.min_by(town => (stages_to(journey, town), town.y)) else :paris
}
