// How far she has to go, in stages.
import ../itinerary { Itinerary, Visit }
import ../journey { Journey }
import ../towns { Town }

pub fn shortest_way(journey: Journey, town: Town) -> List<Visit> {
  Itinerary().route(journey.giraffe, town)
}

fn stages_left(journey: Journey, way: [Visit]) -> Int {
  walked = if journey.giraffe.place is :on_road(_, _, stages) { stages } else { 0 }
  way.sum(visit => visit.hop.stages()) - walked
}

pub fn stages_to(journey: Journey, town: Town) -> Int {
  stages_left(journey, shortest_way(journey, town))
}

pub fn stages_on_route(journey: Journey) -> Int { stages_left(journey, journey.route()) }
