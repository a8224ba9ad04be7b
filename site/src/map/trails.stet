// Rumors on the map. Each one colors the roads that it has covered, behind a moving courier.
import ../rules/rumor { Courier, Leg, Rumor }
import ./geometry

// A trail lingers for this long after its courier has reached the end of the road.
const fading_hours = 60.0

// The name of the color that a rumor is drawn in.
fn tone(rumor: Rumor) -> Literal {
  if rumor.courier.loudness < 0 { "bad" } else { rumor.tale.name }
}

pub view Trail(rumor: Rumor, hour: F64) {
  <g class="tone-{tone(rumor)}" class.faint={rumor.courier == :admirers}>
    for i, leg in rumor.legs key i {
      if F64(leg.departs) <= hour < F64(leg.arrives) + fading_hours {
        <LegOfTrail leg={leg} courier={rumor.courier} hour={hour}/>
      }
    }
  </g>
}

// The roads that a rumor would take, if it were sent.
pub view DraftTrail(rumor: Rumor) {
  <g class="draft tone-{tone(rumor)}">
    for i, leg in rumor.legs key i { <path d={geometry.road_path(leg.from, leg.to)}/> }
  </g>
}

view LegOfTrail(leg: Leg, courier: Courier, hour: F64) {
  part = min(1.0, (hour - F64(leg.departs)) / F64(leg.arrives - leg.departs))
  faded = max(0.0, hour - F64(leg.arrives)) / fading_hours

  <path class="trail" d={geometry.road_path(leg.from, leg.to, part: part)} opacity={1.0 - faded}/>
  if part < 1.0 {
    <g class="courier" transform="translate({geometry.along(leg.from, leg.to, part).text()})">
      <circle r="10"/>
      <path d={emblem(courier)}/>
    </g>
  } else {
    <circle class="ripple" cx={leg.to.x} cy={leg.to.y} r="34"/>
  }
}

// A walker with a pack, a coach, a letter and a speech bubble.
table emblem(courier: Courier) -> Str {
  :peddler               => "M1-4a1.5 1.5 0 1 1 .1 0L0 1l-3 5M0 1l3 5M0-3h-4v3h4M1-2l4 2"
  :handbills or :gazette => "M-5-5h10l-1 6h-8zM0-5v6M-3 2a2 2 0 1 0 .1 0M3 2a2 2 0 1 0 .1 0"
  :grumblers or :rioters => "M-5-4h10v8h-10zl5 5 5-5"
  :sailors or :admirers  => "M-5-4h10v6h-5l-3 3v-3h-2z"
}
