const tones: List<(Literal, Text)> = [
  ("plain", "The truth"), ("tall", "A tall tale"), ("monstrous", "A monstrous lie"),
  ("bad", "Bad news"),
]

pub view Legend() {
  <g class="legend">
    <rect width="162" height="171"/>
    for row, (tone, name) in tones key row {
      <circle class="swatch tone-{tone}" cx="20" cy={18 + row * 19} r="6.5"/>
      <text x="38" y={23 + row * 19}>{name}</text>
    }
    <circle cx="20" cy="97" r="5"/>
    <text x="38" y="102">"City, with a printer"</text>
    <path d="M9 114h22M9 118h22"/>
    <circle cx="20" cy="116" r="2.2"/>
    <text x="38" y="121">"A dot to each day"</text>
    <path class="steep" d="M9 133h22M9 137h22"/>
    <text x="38" y="140">"Steep road"</text>
    <path class="planned" d="M12 154h16"/>
    <text x="38" y="159">"Her route"</text>
  </g>
}
