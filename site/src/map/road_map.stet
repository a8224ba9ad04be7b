// The map of France, with the news racing ahead of the procession.
import extra/zoomable { Zoomable }
import ../art/giraffe_figure { GiraffeFigure }
import ../plans
import ../rules/towns { Town }
import ../state
import ./country { Country }
import ./geometry
import ./legend { Legend }
import ./route { Route, StopNumbers }
import ./town_marker { Halo, TownMarker }
import ./trails { DraftTrail, Trail }

pub view RoadMap() {
  <Zoomable label="Map of the coaching roads" most={4.0}>
    <svg class="map" viewBox="0 20 680 830" role="group" aria-label="Towns">
      <Country/>
      <Legend/>
      if state.verdict_shown is none { <Route/> }
      <News/>
      for town in Town.all { <TownMarker town={town}/> }
      <StopNumbers/>
      <Procession/>
    </svg>
  </Zoomable>
}

view News() {
  live whole_hour = state.hour.floor().to_int() else panic("the clock isn't a number")

  for town in Town.all { <Halo town={town} hour={@whole_hour}/> }
  if plans.draft is some(draft) { <DraftTrail rumor={draft}/> }
  for i, rumor in state.journey.rumors key i { <Trail rumor={rumor} hour={state.hour}/> }
}

view Procession() {
  live heading = if state.activity?.move is some(:walk(to)) { some(to) } else { none }
  live point = geometry.giraffe_point(state.journey.giraffe.place, @heading, state.part_of_day)

  <g class="procession" transform="translate({@point.text()})">
    <g transform="scale(-0.3 0.3)">
      <GiraffeFigure is_walking={@heading is not none} is_lying={state.journey.giraffe.is_tired()}/>
    </g>
  </g>
}
