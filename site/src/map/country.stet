// The parts of the map that never change.
import ../rules/roads
import ./geometry

const coast = """
  M262 860Q266 820 292 803T342 776Q362 756 382 760Q392 778 412 779Q430 790 446 783Q458 772 468 780
  Q480 790 498 786Q504 808 528 808Q550 822 574 814Q596 828 616 816Q644 808 646 788Q664 772 690 752V860Z
  """

// The Rhône, the Saône, the Durance, the Loire, the Allier, the Seine and the Yonne.
const rivers = """
  M586 414Q548 430 546 474Q534 498 508 470Q478 458 460 478Q444 520 452 566Q436 620 440 688Q426 740 444 784
  M548 186Q528 250 496 296Q452 340 446 400T458 478
  M630 586Q570 640 562 700Q530 740 440 696
  M392 594Q360 560 388 520Q392 460 366 400Q350 352 282 324Q268 250 222 216Q170 186 120 232T-10 284
  M352 620Q300 540 304 470T292 366Q272 344 280 322
  M440 254Q420 180 372 134Q320 116 268 136Q232 116 208 76Q170 60 140 52T70 10
  M366 318Q322 260 322 200T268 136
  """

const peaks: List<(Int, Int)> = [
  (640, 456), (610, 478), (660, 492), (594, 512), (632, 522), (664, 546),  (636, 572),
  (524, 610), (660, 604), (620, 660), (516, 640), (654, 650), (604, 694), (644, 700), (500, 668),
  (240, 504), (268, 530), (240, 552), (304, 560), (334, 630), (404, 630), (340, 668),
  (418, 418), (376, 296), (402, 318), (560, 366), (584, 338), (608, 310),
]

const woods: List<(Int, Int)> = [
  (124, 256), (140, 276), (300, 84), (128, 110), (460, 196), (496, 178), (196, 390),
  (120, 360), (84, 420),  (516, 330), (66, 168),
]

pub view Country() {
  <g aria-hidden="true">
    <path class="shallows" d={coast}/>
    <path class="sea" d={coast}/>
    <path class="river" d={rivers}/>
    for i, (x, y) in peaks key i {
      <path
        class="peak"
        d="M{x - 16} {y}l14-21 7 10 3-4 10 15M{x - 2} {y - 21}l1 9-3 4 2 8m4-11l3 10"
      />
    }
    for i, (x, y) in woods key i {
      <Tree x={x - 9} y={y}/>
      <Tree x={x + 9} y={y - 2}/>
      <Tree x={x} y={y + 6}/>
    }
    <text class="region" x="540" y="236">"Burgundy"</text>
    <text class="region" x="150" y="336">"Berry"</text>
    <text class="region" x="190" y="436">"Auvergne"</text>
    <text class="region water" x="400" y="832">"Mediterranean"</text>
    for i, road in roads.all key i { <CoachingRoad road={road}/> }
  </g>
}

view Tree(x: Int, y: Int) {
  <path class="tree" d="M{x} {y}v-4a5 6 0 1 1 .1 0"/>
}

// A milestone marks the end of each day's walk.
view CoachingRoad(road: roads.Road) {
  path = geometry.road_path(road.south, road.north)

  <path class="verge" class.steep={road.is_steep} d={path}/>
  <path class="road" d={path}/>
  for stage in 1..road.stages {
    point = geometry.along(road.south, road.north, F64(stage) / F64(road.stages))
    <circle class="milestone" cx={point.x} cy={point.y} r="2.2"/>
  }
}
