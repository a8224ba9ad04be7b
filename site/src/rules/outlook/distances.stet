// How far she has to go, in stages.
import ../itinerary { Itinerary, Visit }
import ../journey { Journey }
import ../towns { Town }

pub fn shortest_way(journey: Journey, town: Town) -> List<Visit> {
  Itinerary().route(journey.giraffe, town)
}

fn stages_along(journey: Journey, way: [Visit]) -> Int {
  journey.giraffe.stages_left(way.sum(visit => visit.hop.stages()))
}

pub fn stages_to(journey: Journey, town: Town) -> Int {
  stages_along(journey, shortest_way(journey, town))
}

pub fn stages_on_route(journey: Journey) -> Int { stages_along(journey, journey.route()) }
