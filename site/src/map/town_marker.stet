import ../rules/towns { Town }

// Where a town's name goes, so that it's clear of the roads.
table Side | x: Int | y: Int | anchor: Literal {
  left     | -13    | 5      | "end"
  right    | 13     | 5      | "start"
  above    | 0      | -16    | "middle"
  below    | -10    | 22     | "middle"
}

table name_side(town: Town) -> Side {
  :paris               => :above
  :marseille or :arles => :below
  :nimes or :clermont or :moulins or :bourges or :orleans or :saint_etienne => :left
  else                 => :right
}

pub view TownMarker(town: Town) {
  side = name_side(town)
  radius = 2.5 + F64(town.residents).sqrt() / 20.0

  <g class="town" transform="translate({town.x} {town.y})">
    <circle class="dot" class.city={town.is_city} r={radius}/>
    <text class.city={town.is_city} x={side.x} y={side.y} text-anchor={side.anchor}>
      {town.label}
    </text>
  </g>
}
