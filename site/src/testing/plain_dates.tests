// Her dates, written again from README.md's words and with their own figures, to compare with the
// real ones.
import ../rules/journey { Journey }
import ../rules/roads
import ../rules/towns { Town }

// Her date for a town, if she left for it now by the shortest route.
pub fn plain_arrival(journey: Journey, town: Town) -> Int {
  (from, next, walked) = match journey.giraffe.place {
    :in_town(here) => (here, roads.route(here, town).first()?.to else return journey.day, 0)
    :on_road(start, end, stages) => (start, end, stages)
  }

  animal = journey.giraffe
  var day = journey.day, fatigue = Int(animal.fatigue), coat = Int(animal.coat)
  for i, hop in [roads.Hop { from, to: next }] + roads.route(next, town) {
    road = roads.between(hop.from, hop.to) else panic("a route follows the roads")
    var stages = road.stages - (if i == 0 { walked } else { 0 })
    if i > 0 { (day, fatigue) = (day + 1, min(12, fatigue + 1)) }
    while stages > 0 {
      if fatigue < 8 {
        (stages, fatigue) = (stages - 1, fatigue + (if road.is_steep { 3 } else { 2 }))
      } else {
        fatigue -= 4
      }

      if i == 0 and day - journey.day >= animal.hay { fatigue += 2 }
      if day - journey.day < 7 and journey.almanac.is_raining(day) {
        if coat == 0 { fatigue += 2 } else { coat -= 1 }
      }

      (day, fatigue) = (day + 1, min(12, fatigue))
    }
  }

  day
}

// Each line has a town on her route, her date there and the morning on which her waiting is over.
pub fn plain_timetable(journey: Journey) -> List<(Town, Int, Int)> {
  animal = journey.giraffe
  var stops = copy journey.itinerary.stops, lines = List<(Town, Int, Int)>()
  var day = journey.day, fatigue = Int(animal.fatigue), coat = Int(animal.coat)
  start: (Town, Town?, Int) = match animal.place {
    :in_town(here) => (here, none, 0)
    :on_road(from, to, stages) => (from, some(to), stages)
  }

  var (at, heading, walked) = start
  while at != :paris {
    var waiting = 0, showings = if lines.is_empty() { 0 } else { 1 }
    if walked == 0 and stops.first()?.town == at {
      stop = stops.remove(0)
      (waiting, showings) = (stop.waiting, stop.showings)
    }

    if edit lines.last() is some(line) { line.2 += waiting }
    to = heading.take() else roads.route(at, stops.first()?.town else :paris)[0].to
    road = roads.between(at, to) else panic("a route follows the roads")
    while walked < road.stages {
      is_shown = waiting == 0 and showings > 0
      if waiting > 0 {
        (waiting, fatigue) = (waiting - 1, fatigue - 4)
      } else if is_shown {
        (showings, fatigue) = (showings - 1, fatigue + 1)
      } else if fatigue >= 8 {
        fatigue -= 4
      } else {
        (walked, fatigue) = (walked + 1, fatigue + (if road.is_steep { 3 } else { 2 }))
      }

      if lines.is_empty() and day - journey.day >= animal.hay { fatigue += 2 }
      if not is_shown and day - journey.day < 7 and journey.almanac.is_raining(day) {
        if coat == 0 { fatigue += 2 } else { coat -= 1 }
      }

      (day, fatigue) = (day + 1, fatigue.clamp(0, 12))
    }

    lines.push((to, day, day))
    (at, walked) = (to, 0)
  }

  lines
}
