import ../plans
import ../rules/talk
import ../rules/towns { Town }
import ../state

// Where a town's name goes, so that it's clear of the roads.
table Side | x: Int | y: Int | anchor: Literal {
  left     | -13    | 5      | "end"
  right    | 13     | 5      | "start"
  below    | -10    | 22     | "middle"
}

table name_side(town: Town) -> Side {
  :marseille or :arles => :below
  :paris or :nimes or :clermont or :moulins or :bourges or :orleans or :saint_etienne => :left
  else                 => :right
}

pub view TownMarker(town: Town) {
  side = name_side(town)
  radius = 2.5 + F64(town.residents).sqrt() / 20.0

  <g
    class="town"
    transform="translate({town.x} {town.y})"
    role="button"
    tabindex="0"
    aria-label="Look at {town.label}"
    aria-pressed={plans.town == town}
    on.click={plans.look_at(town)}
    on.keydown.enter={plans.look_at(town)}
    on.keydown.space.prevent={plans.look_at(town)}
  >
    <circle class="ring" r="15"/>
    <circle class="dot" class.city={town.is_city} r={radius}/>
    <text class.city={town.is_city} x={side.x} y={side.y} text-anchor={side.anchor}>
      {town.label}
    </text>
  </g>
}

// A glow that grows with the town's excitement, and whose color is the tale that it believes.
pub view Halo(town: Town, hour: Int) {
  live heard = talk.in_town(state.journey.rumors, town, hour)

  if @heard.excitement > 0 {
    radius = 6.0 + 4.0 * F64(@heard.excitement).sqrt()
    <circle
      id="halo-{town.name}"
      class="excitement tone-{@heard.expects.name}"
      cx={town.x}
      cy={town.y}
      r={radius.to_fixed(1)}
    />
  }
  if @heard.distrust > 0 {
    <circle class="distrust" cx={town.x} cy={town.y} r="12"/>
  }
}
