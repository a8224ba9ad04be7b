// Journeys that the tests share. Unless they say otherwise, they're the first, whose seed is 1827.
import ../rules/almanac
import ../rules/game { Game }
import ../rules/giraffe { Bales }
import ../rules/itinerary { Stop }
import ../rules/journey { Journey, Move }
import ../rules/publicity { Commission }
import ../rules/roads
import ../rules/rumor { Tale }
import ../rules/towns { Town }

// After these, Marseille would be angry at a price of up to 7 sous, and would riot at 8.
pub const lying_to_marseille: List<Move> = [
  :show(12),
  :hire(Commission { medium: :handbills, tale: :monstrous }),
  :rest(:field),
  :rest(:field),
]

// These fill the cart and take her to Aix, with 540 fr.
pub const to_aix: List<Move> = [:show(8), :buy_hay(8), :walk(:aix)]

// The first journey, with these stops planned on its first morning.
pub fn planned(stops: [Stop], moves: [Move] = []) -> Game {
  var game = Game { seed: 1827 }
  for stop in stops {
    game.plan(:add(stop.town))
    game.plan(:set_stay(stop))
  }

  for move in moves { game.play(move) }
  game
}

pub fn stops_at(towns: [Town]) -> List<Stop> { towns.map(town => Stop { town }) }

pub fn moves_of(journey: Journey) -> List<Move> { journey.journal.map(entry => entry.move) }

pub fn play_if_allowed(edit journey: Journey, move: Move) {
  if journey.allows(move) { journey.play(move) }
}

// She walks a stage toward a town that's one road away, or rests in a field if she's tired.
pub fn step_toward(edit journey: Journey, town: Town) {
  journey.play(if journey.giraffe.is_tired() { :rest(:field) } else { :walk(town) })
}

// She goes on until she's there, or the journey ends.
pub fn walk_to(edit journey: Journey, town: Town) {
  while journey.ending is none and journey.town() != town { step_toward(edit journey, town) }
}

fn fill_cart(edit journey: Journey) {
  play_if_allowed(edit journey, :buy_hay(Bales(10 - journey.giraffe.hay)))
}

fn by_shortest_route(town: Town, before_leaving: fn(edit Journey, Town)) -> Journey {
  var journey = Journey(1827)
  for hop in roads.route(:marseille, town) {
    before_leaving(edit journey, hop.from)
    walk_to(edit journey, hop.to)
  }

  journey
}

// She has come with no rumors and no showing since the first, and has bought hay where it's cheap.
pub fn quietly_to(town: Town) -> Journey {
  by_shortest_route(town, (edit journey, here) => {
    if here == :marseille { journey.play(:show(8)) }
    if here.hay_price <= 12 { fill_cart(edit journey) }
  })
}

// She has come quietly, has rested for four days while a peddler told any tale in Fontainebleau
// alone, and has a full cart.
pub fn rested_in_fontainebleau(told: Tale? = none) -> List<Move> {
  var journey = quietly_to(:fontainebleau)
  if told is some(tale) {
    journey.play(:hire(Commission { medium: :peddler(:fontainebleau), tale }))
  }

  for _ in 0..4 { journey.play(:rest(:field)) }
  fill_cart(edit journey)
  moves_of(journey)
}

// She's shown at 8 sous and the cart is filled before each town is left. She comes to Fontainebleau
// on 23 June, and rests there until this day of July, with the cart filled whenever it's empty.
pub fn in_fontainebleau_on(july: Int) -> List<Move> {
  var waiting = by_shortest_route(:fontainebleau, (edit journey, _) => {
    journey.play(:show(8))
    fill_cart(edit journey)
  })

  expect almanac.date(waiting.day) == "23 June"
  while almanac.date(waiting.day) != "{july} July" {
    waiting.play(:rest(:field))
    if waiting.giraffe.hay == 0 { fill_cart(edit waiting) }
  }

  moves_of(waiting)
}

// Of the billion seeds that the page draws from, these are all that have 44 wet days or more. A
// usual journey has 15.
pub const wettest_seeds = [
  30291034, 44278721, 51321989, 52519045, 92815744, 96019761, 109336036, 141905924, 149692051,
  151160561, 190504662, 193182070, 222661619, 234025753, 261145616, 276561898, 296282588, 312598945,
  355591076, 379709507, 386052479, 401341471, 401393884, 405568039, 448782629, 459090331, 460312465,
  608133102, 684063026, 694452904, 722136674, 793901787, 800801839, 807819585, 845552109, 861307263,
  874754626, 886070728, 926111476, 957671724, 963927972,
]
