import ../testing/journeys { planned, rested_in_fontainebleau }
import ./rumor { Courier }

fn after(moves: [Move]) -> Journey {
  var journey = Journey(1)
  for move in moves { journey.play(move) }
  journey
}

const handbills = Move.hire(Commission { medium: :handbills, tale: :monstrous })

test "she lands with no money, and the first crowd fills the purse" {
  expect after([:buy_hay(1)]) fails Refusal.too_poor

  // Half of Marseille's 7,000 are interested, and half of those will pay 8 sous.
  journey = after([:show(8)])
  expect (journey.day, journey.purse, journey.box_office.paid(:marseille)) == (1, 700, 1750)
}

test "the same people don't pay again the next day" {
  expect after([:show(8), :show(8)]).purse == 700
}

test "hay, coats, rumors and lodging are paid for from the purse" {
  peddler = Move.hire(Commission { medium: :peddler(:avignon), tale: :plain })
  journey = after([:show(8), :buy_hay(3), :buy_coat, peddler, :rest(:stable)])
  expect journey.journal.map(entry => entry.francs) == [700, -60, -140, -75, -120]
  expect (journey.day, journey.giraffe.hay, journey.giraffe.coat) == (2, 4, 4)
}

test "each move that can't be made has its reason" {
  expect after([:walk(:paris)]) fails Refusal.no_road
  expect after([:walk(:arles), :show(8)]) fails Refusal.out_of_town
  expect after([:show(8), :walk(:aix), handbills]) fails Refusal.no_printer
  expect after([:show(8), handbills, handbills]) fails Refusal.already_sent
  expect after([:show(8), :walk(:aix), :rest(:orangery)]) fails Refusal.no_orangery
  expect after([:show(8), :buy_hay(9)]) fails Refusal.cart_full
  expect after([:show(8), :buy_coat, :buy_coat]) fails Refusal.coat_is_new
}

test "wagons are refused unless they go there, and the purse has their cost beforehand" {
  expect after([:show_with_wagons(8, :aix)]) fails Refusal.dear_wagons
  for to in [Town.marseille, :avignon, :paris] {
    expect after([:show(8), :show_with_wagons(8, to)]) fails Refusal.no_wagons
  }

  expect after([:show(8), :walk(:aix), :show_with_wagons(8, :gap)]) fails Refusal.no_wagons
  expect after([:show(8), :walk(:arles), :show_with_wagons(8, :arles)]) fails Refusal.out_of_town
}

test "those who came by wagon don't pay again, by wagon or at home" {
  var journey = after([:show(8)])
  willing = journey.showing(:aix, 10).crowd
  journey.play(:show_with_wagons(10, :aix))
  expect willing > 500 and journey.box_office.paid(:aix) == 500
  expect journey.box_office.paid(:marseille) == 1750

  unfetched = after([:show(8), :rest(:field)]).showing(:aix, 10).crowd
  expect journey.showing(:aix, 10).crowd == unfetched - 500
}

test "wagons don't bring back a crowd that saw her in its own town" {
  journey = after([:show(8), :walk(:aix), :show_with_wagons(8, :marseille)])
  expect journey.journal[2].showing?.trip?.passengers == 0
  expect journey.box_office.paid(:marseille) == 1750
}

test "she stops a stage short of an excited town, until she has rested" {
  var journey = after([:show(8), handbills, :walk(:aix), :walk(:gap), :walk(:gap)])
  expect talk.in_town(journey.rumors, :gap, journey.hour()).excitement > 0
  expect journey.play(:walk(:gap)) fails Refusal.tired
  while journey.giraffe.is_tired() { journey.play(:rest(:field)) }
  journey.play(:walk(:gap))
  expect journey.town() == :gap
}

test "a crowd that was lied to sends bad news up the road the next morning" {
  journey = after([:show(12), handbills, :rest(:field), :rest(:field), :show(10)])
  news = journey.rumors.last() else panic("there are no rumors")
  expect (news.courier, news.origin, news.sent) == (Courier.rioters, Town.marseille, 4 * 24)
}

test "Paris loses nothing to a gazette until the first morning after it comes" {
  gazette = Move.hire(Commission { medium: :gazette, tale: :tall })
  var journey = after([:show(8), :walk(:aix), :walk(:avignon), :walk(:avignon), gazette])

  // The mail takes 64 hours over the 16 stages from Avignon.
  by_day = List.filled_by(4, _ => {
    journey.play(:rest(:field))
    Int(journey.astonishment())
  })

  expect by_day == [100, 100, 90, 88]
}

test "the king's patience ends on 15 July" {
  var journey = after(List.filled(55, Move.rest(:field)))
  expect journey.ending is none
  journey.play(:rest(:field))
  expect journey.ending == :too_late
  expect journey.play(:rest(:field)) fails Refusal.ended
}

// She has waited a stage short of Paris until that day.
fn at_the_gates(day: Int) -> Journey {
  var journey = planned([], rested_in_fontainebleau()).latest()
  journey.play(:walk(:paris))
  while journey.day < day { journey.play(:rest(:field)) }
  journey
}

test "reaching Paris on 15 July itself is in time, and leaves her a day for her debut" {
  var journey = at_the_gates(55)
  journey.play(:walk(:paris))
  expect almanac.date(journey.day) == "15 July" and journey.ending is none
  expect journey.play(:rest(:field)) fails Refusal.in_paris
  expect journey.play(:show_with_wagons(15, :fontainebleau)) fails Refusal.in_paris
  journey.play(:show(15))
  expect journey.ending == :presented(100)
}

expect at_the_gates(56).ending == :too_late

test "a move is made just when it's allowed" (seed: u8, moves: List<Move>) {
  var journey = Journey(seed)
  journey.play(:show(8))
  for move in moves {
    if journey.allows(move) { journey.play(move) } else { expect journey.play(move) fails _ }
  }
}
