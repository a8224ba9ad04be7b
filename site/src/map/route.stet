// Her route on the map, with a number at each stop.
import ../rules/giraffe { Place }
import ../rules/roads { Hop }
import ../state
import ./geometry

// A path starts at a town, so what's left of the road that she's on is drawn from its far end.
fn first_path(hop: Hop, place: Place) -> Text {
  :on_road(_, _, walked) = place else return geometry.road_path(hop.from, hop.to)
  geometry.road_path(hop.to, hop.from, part: 1.0 - F64(walked) / F64(hop.stages()))
}

pub view Route() {
  live visits = state.journey.route()

  <g class="route">
    for i, visit in @visits key i {
      hop = visit.hop
      if i == 0 {
        <path d={first_path(hop, state.journey.giraffe.place)}/>
      } else {
        <path d={geometry.road_path(hop.from, hop.to)}/>
      }
    }
  </g>
}

pub view StopNumbers() {
  for i, stop in state.journey.itinerary.stops key stop.town {
    <g
      class="stop-number"
      transform="translate({stop.town.x} {stop.town.y - 21})"
      aria-hidden="true"
    >
      <circle r="11"/>
      <text y="5.5">"{i + 1}"</text>
    </g>
  }
}
