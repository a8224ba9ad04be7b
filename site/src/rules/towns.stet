// The towns between the port and the capital.
import json { Json }

// `x` and `y` are a place on the map. `top_price` is the fee, in sous, at which nobody would come,
// and `hay_price` is in francs. A city has a printer and an orangery, which other towns lack.
pub table Town | label: Str | x: Int | y: Int | residents: Int | top_price: Int | hay_price: Int
    | is_city: Bool {
  marseille     | "Marseille"     | 508 | 786 | 7_000  | 16 | 20 | true
  toulon        | "Toulon"        | 584 | 802 | 5_500  | 22 | 24 | false
  aix           | "Aix"           | 536 | 738 | 3_500  | 26 | 18 | false
  arles         | "Arles"         | 436 | 746 | 3_500  | 18 | 10 | false
  nimes         | "Nîmes"         | 388 | 714 | 6_500  | 20 | 18 | true
  avignon       | "Avignon"       | 448 | 692 | 5_500  | 22 | 16 | true
  gap           | "Gap"           | 580 | 626 | 2_500  | 16 | 10 | false
  valence       | "Valence"       | 460 | 578 | 3_500  | 20 | 16 | false
  le_puy        | "Le Puy"        | 350 | 568 | 4_500  | 20 | 10 | false
  grenoble      | "Grenoble"      | 546 | 544 | 6_500  | 26 | 18 | true
  saint_etienne | "Saint-Étienne" | 402 | 516 | 6_500  | 16 | 22 | false
  lyon          | "Lyon"          | 456 | 470 | 15_000 | 26 | 30 | true
  clermont      | "Clermont"      | 279 | 470 | 7_000  | 22 | 14 | true
  roanne        | "Roanne"        | 372 | 432 | 2_500  | 18 | 12 | false
  moulins       | "Moulins"       | 303 | 369 | 3_500  | 20 | 12 | false
  chalon        | "Chalon"        | 455 | 345 | 4_500  | 22 | 12 | false
  nevers        | "Nevers"        | 286 | 315 | 3_500  | 20 | 16 | true
  bourges       | "Bourges"       | 206 | 303 | 4_500  | 20 | 14 | false
  dijon         | "Dijon"         | 474 | 270 | 6_500  | 28 | 20 | true
  auxerre       | "Auxerre"       | 330 | 211 | 3_500  | 22 | 18 | false
  orleans       | "Orléans"       | 160 | 198 | 7_500  | 24 | 24 | true
  troyes        | "Troyes"        | 382 | 144 | 6_000  | 22 | 20 | true
  fontainebleau | "Fontainebleau" | 242 | 142 | 2_500  | 34 | 32 | false
  paris         | "Paris"         | 205 | 72  | 20_000 | 30 | 40 | true
}

pub Town is Json
