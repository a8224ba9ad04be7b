// Journeys that the tests share. Unless they say otherwise, they're the first, whose seed is 1827.
import ../rules/almanac
import ../rules/game { Game }
import ../rules/giraffe { Bales }
import ../rules/itinerary { Stop }
import ../rules/journey { Journey, Move }
import ../rules/publicity { Commission }
import ../rules/roads
import ../rules/towns { Town }

// After these, Marseille would be angry at a price of up to 7 sous, and would riot at 8.
pub const lying_to_marseille: List<Move> = [
  :show(12),
  :hire(Commission { medium: :handbills, tale: :monstrous }),
  :rest(:field),
  :rest(:field),
]

// These fill the cart and take her to Aix, with 540 fr.
pub const to_aix: List<Move> = [:show(8), :buy_hay(8), :walk(:aix)]

// The first journey, with these stops planned on its first morning.
pub fn planned(stops: [Stop], moves: [Move] = []) -> Game {
  var game = Game { seed: 1827 }
  for stop in stops {
    game.plan(:add(stop.town))
    game.plan(:set_stay(stop))
  }

  for move in moves { game.play(move) }
  game
}

pub fn stops_at(towns: [Town]) -> List<Stop> { towns.map(town => Stop { town }) }

// She has come by the shortest route, and has rested.
pub fn at_fontainebleau() -> Game {
  var game = Game { seed: 1827, moves: [:show(8)] }
  for hop in roads.route(:marseille, :fontainebleau) {
    for _ in 0..4 { game.play(:buy_hay(1)) }
    while game.latest().town() != hop.to {
      game.play(if game.latest().giraffe.is_tired() { :rest(:field) } else { :walk(hop.to) })
    }
  }

  while game.latest().giraffe.is_tired() { game.play(:rest(:field)) }
  game
}

// She's shown at 8 sous and the cart is filled before each town is left. She comes to Fontainebleau
// on 23 June, and rests there until this day of July, with the cart filled whenever it's empty.
pub fn in_fontainebleau_on(july: Int) -> List<Move> {
  var game = Game { seed: 1827 }
  for town in [Town.arles, :nimes, :le_puy, :clermont, :moulins, :nevers, :fontainebleau] {
    game.play(:show(8))
    game.play(:buy_hay(Bales(10 - game.latest().giraffe.hay)))
    while game.latest().town() != town {
      game.play(if game.latest().giraffe.is_tired() { :rest(:field) } else { :walk(town) })
    }
  }

  expect almanac.date(game.latest().day) == "23 June"
  while almanac.date(game.latest().day) != "{july} July" {
    game.play(:rest(:field))
    if game.latest().giraffe.hay == 0 { game.play(:buy_hay(10)) }
  }

  game.moves
}

// Of the billion seeds that the page draws from, these are all that have 44 wet days or more. A
// usual journey has 15.
pub const wettest_seeds = [
  30291034, 44278721, 51321989, 52519045, 92815744, 96019761, 109336036, 141905924, 149692051,
  151160561, 190504662, 193182070, 222661619, 234025753, 261145616, 276561898, 296282588, 312598945,
  355591076, 379709507, 386052479, 401341471, 401393884, 405568039, 448782629, 459090331, 460312465,
  608133102, 684063026, 694452904, 722136674, 793901787, 800801839, 807819585, 845552109, 861307263,
  874754626, 886070728, 926111476, 957671724, 963927972,
]
