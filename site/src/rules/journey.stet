// The whole state of a game, and the moves that change it.
import json { Json }
import ./almanac { Almanac, last_day }
import ./box_office { BoxOffice, Price }
import ./crowd { Audience, Showing }
import ./giraffe { Bales, Giraffe, Lodging, Place, cart_bales, coat_days }
import ./itinerary { Itinerary, Visit }
import ./publicity { Commission, Medium }
import ./rumor { Rumor, hours_per_day }
import ./talk { Percent }
import ./towns { Town }
import ./wagons

pub const coat_price = 140

// Saves have one case for a showing without wagons, and another for one with them. To treat the two
// alike, make them with `Move.showing`, and read them with `booking`.
pub type Move =
  | show(Price)
  | show_with_wagons(price: Price, to: Town)
  | walk(Town)
  | rest(Lodging)
  | buy_hay(Bales)
  | buy_coat
  | hire(Commission)

pub Move is Json

pub fn Move.showing(price: Price, wagons_to: Town?) -> Move {
  if wagons_to is some(to) { :show_with_wagons(price, to) } else { :show(price) }
}

// What the player chooses for a showing.
data Booking { price: Price, wagons_to: Town? }

// This is none unless the move is a showing.
fn Move.booking(self) -> Booking? {
  claim every price: Price {
    (result == Booking { price, wagons_to: none }) == (self == :show(price)) and every to: Town {
      (result == Booking { price, wagons_to: to }) == (self == :show_with_wagons(price, to))
    }
  }

  match self {
    :show(price) => Booking { price, wagons_to: none }
    :show_with_wagons(price, to) => Booking { price, wagons_to: to }
    else => none
  }
}

fn Move.wagons_to(self) -> Town? { @booking()?.wagons_to }

// Showing, walking and resting each take a day, and the other moves take no time.
pub fn Move.takes_a_day(self) -> Bool { @booking() is not none or self is :walk(_) | :rest(_) }

pub table Refusal | reason: Str {
  ended           | "The journey is over."
  in_paris        | "Paris is waiting to see her."
  tired           | "She’s tired, and won’t take another step."
  no_road         | "No road leads there."
  out_of_town     | "There’s nothing out here but fields."
  no_wagons       | "No wagons go there from here."
  no_printer      | "Only a city has a printer."
  no_orangery     | "Only a city has one."
  already_sent    | "That’s on its way."
  cart_full       | "The cart won’t hold that much."
  coat_is_new     | "Her coat is as good as new."
  too_poor        | "You can’t afford it."
  dear_wagons     | "You can’t afford the wagons."
}

// A line of the accounts. `place` is where she was before the move.
pub data Entry { day: Int, place: Place, move: Move, francs: Int, showing: Showing? = none }

// How many of a town's own people paid, whether they walked or came by wagon.
spec fn Entry.crowd_from(self, town: Town) -> Int {
  showing = @showing else return 0
  on_foot = if showing.town == town { showing.crowd - showing.passengers() } else { 0 }
  on_foot + (if showing.trip?.town == town { showing.passengers() } else { 0 })
}

pub type Ending = presented(astonishment: Percent) | too_late

pub type Journey {
  pub readonly almanac: Almanac,
  pub readonly day: Int = 0,
  pub readonly purse: Int = 0,
  pub readonly giraffe: Giraffe = Giraffe(),
  pub readonly box_office: BoxOffice = BoxOffice(),
  pub readonly rumors: List<Rumor>,
  pub readonly journal: List<Entry> = [],
  pub readonly ending: Ending? = none,
  pub readonly itinerary: Itinerary = Itinerary(),
}
  claim @purse >= 0
  claim @purse == @journal.sum(entry => entry.francs)
  // She's late just when 15 July, which is day 56, finds her anywhere but Paris.
  claim (@ending == :too_late) == (@day >= 56 and @giraffe.place != :in_town(:paris))
  // Only her debut can run into the next day.
  claim if @ending is some(:presented(_)) {
    @giraffe.place == :in_town(:paris) and 0 <= @day <= 57
  } else {
    0 <= @day <= 56
  }
  // There are no stops once she's on a road into Paris, or the journey has ended.
  claim if @ending is not none or @giraffe.place is :in_town(:paris) | :on_road(_, :paris, _) {
    @itinerary.stops.is_empty()
  }
  // However often a town's people come, and wherever to, they add up to no more than its tickets.
  claim every town: Town {
    @journal.sum(entry => entry.crowd_from(town)) <= @box_office.paid(town)
  }
  // The rest bind every method, even one that's added later. No town forgets who has paid.
  claim every method {
    every town: Town { @box_office.paid(town) >= old @box_office.paid(town) }
  }
  // A tired giraffe stays where she is.
  claim every method {
    old @giraffe.fatigue < 8 or @giraffe.place == old @giraffe.place
  }
  // News that has been sent never changes, and more can only start from where she is, from now on.
  claim every method {
    every i in 0..old @rumors.size { @rumors.get(i) == old @rumors[i] }
  }
  claim every method {
    every i in old @rumors.size..@rumors.size {
      old @giraffe.place == :in_town(@rumors[i].origin) and @rumors[i].sent >= old @day * 24
    }
  }

pub fn Journey.new(seed: Int) -> Journey {
  claim result.purse == 0 and result.day == 0 and result.giraffe.place == :in_town(:marseille)
  claim every rumor in result.rumors { rumor.origin == :marseille }

  Journey { almanac: Almanac(seed), rumors: [publicity.sailors_gossip()] }
}

pub fn Journey.hour(self) -> Int { @day * hours_per_day }

// The town that she's in, or none on the road.
pub fn Journey.town(self) -> Town? { @giraffe.place.town() }

pub fn Journey.is_raining(self) -> Bool { @almanac.is_raining(@day) }

// She goes nowhere once the journey has ended, and nowhere past Paris.
pub fn Journey.can_plan(self) -> Bool {
  @ending is none and @giraffe.place is not :in_town(:paris) | :on_road(_, :paris, _)
}

pub fn Journey.plan(edit self, take planned: Itinerary) {
  claim identical(self, Journey { ..old self, itinerary: @itinerary })
  claim @itinerary == if @can_plan() { planned } else { old @itinerary }

  if @can_plan() { @itinerary = planned }
}

pub fn Journey.route(self) -> List<Visit> {
  // Whatever is planned and wherever she has walked, it's an unbroken chain of roads from where she
  // is, through every stop in order, that reaches Paris at its end and not before.
  spec reached = if @itinerary.stops.first() is some(first) and @town() == first.town {
    1
  } else {
    0
  }

  claim itinerary.runs(result, @giraffe.place, :paris)
  claim itinerary.stops_of(result) == @itinerary.stops[reached..]
    and itinerary.stops_in_their_towns(result)
  claim result.is_empty() == (@giraffe.place == :in_town(:paris))
  claim every i in 0..result.size { (result[i].hop.to == :paris) == (i == result.size - 1) }

  @itinerary.route(@giraffe, :paris)
}

// A peddler who'd follow her route until it first reaches a town, or none if that isn't ahead.
pub fn Journey.peddler_on_route(self, bound_for: Town) -> Medium? {
  if @town() == bound_for { return none }
  visits = @route()
  first = try visits.find_where(visit => visit.hop.to == bound_for)
  :peddler_on_route(visits[..first].filter_map(visit => visit.stop?.town), bound_for)
}

// The journey as the player can foresee it, with no rain after the days that are shown.
pub fn Journey.foreseen(self) -> Journey {
  claim identical(result, Journey { ..self, almanac: result.almanac })
  claim every day: Int {
    result.almanac.is_raining(day) == (day < @day + 7 and @almanac.is_raining(day))
  }

  Journey { ..self, almanac: @almanac.as_shown(@day) }
}

// The same once a showing is over, or none if there can't be one. It leaves out the money, so that
// wagons which can't be afforded yet are forecast like any others.
pub fn Journey.foreseen_after_showing(self, price: Price, wagons_to: Town?) -> Journey? {
  var shown = @foreseen()
  if shown.obstacle(Move.showing(price, wagons_to)) is not none { return none }
  shown.hold(shown.showing(shown.here(), price, wagons_to: wagons_to))
  shown.end_day()
  shown
}

// The news that has been sent since an earlier point of this journey. News is only ever added, so
// it's at the end of the list.
pub fn Journey.news_since(self, earlier: Journey) -> [Rumor] { @rumors[earlier.rumors.size..] }

// Paris and a town at the first hour of today. talk.stet proves that these depend only on the news
// that has arrived by then.
spec fn Journey.astonishment_this_morning(self) -> Percent { talk.astonishment(@rumors, @day * 24) }

spec fn Journey.audience_this_morning(self, town: Town) -> Audience {
  Audience {
    town,
    temper: @almanac.temper(town),
    talk: talk.in_town(@rumors, town, @day * 24),
    is_raining: @almanac.is_raining(@day),
  }
}

// How many of a town's own people would pay if she were shown there today.
spec fn Journey.crowd_this_morning(self, town: Town, price: Price) -> Int {
  @audience_this_morning(town).showing(@box_office, price).crowd
}

pub fn Journey.astonishment(self) -> Percent {
  claim if @ending is some(:presented(at_debut)) {
    result == at_debut
  } else {
    result == @astonishment_this_morning()
  }

  if @ending is some(:presented(at_debut)) { at_debut } else { talk.astonishment(@rumors, @hour()) }
}

// What would come of showing her there today.
pub fn Journey.showing(self, town: Town, price: Price, wagons_to: Town? = none) -> Showing {
  spec at_home = @audience_this_morning(town).showing(@box_office, price)
  claim if wagons_to is some(to) {
    away = @audience_this_morning(to).showing(@box_office, price)
    wagons.cost(town, to) is some(cost) and result == at_home.joined_by(away, cost)
  } else {
    result == at_home
  }

  // Only those who have yet to see her come, from here or from the one other town.
  claim result.town == town and result.on_foot() == at_home.crowd
  claim 0 <= result.on_foot() <= town.residents - @box_office.paid(town)
  claim result.trip?.town == wagons_to
  claim if result.trip is some(trip) {
    trip.town != town
      and wagons.cost(town, trip.town) == trip.cost
      and 0 <= trip.passengers <= trip.town.residents - @box_office.paid(trip.town)
  }

  claim 0 <= result.refunds <= result.takings and result.takings * 20 <= result.crowd * price

  showing = @showing_to_residents(town, price)
  to = wagons_to else return showing
  cost = wagons.cost(town, to) else panic("no wagons go there")
  showing.joined_by(@showing_to_residents(to, price), cost)
}

fn Journey.showing_to_residents(self, town: Town, price: Price) -> Showing {
  audience = Audience {
    town,
    temper: @almanac.temper(town),
    talk: talk.in_town(@rumors, town, @hour()),
    is_raining: @is_raining(),
  }

  audience.showing(@box_office, price)
}

// Nothing is for sale on the road, and nor are wagons to a town that they don't go to.
pub fn Journey.cost(self, move: Move) -> Int {
  claim result >= 0

  town = @town() else return 0
  match move {
    :show(_) | :walk(_) => 0
    :show_with_wagons(_, to) => wagons.cost(town, to) else 0
    :rest(lodging) => lodging.cost
    :buy_hay(bales) => bales * town.hay_price
    :buy_coat => coat_price
    :hire(commission) => commission.medium.cost(town)
  }
}

// Why a move can't be made, or none if it can.
pub fn Journey.refusal(self, move: Move) -> Refusal? {
  if @obstacle(move) is some(obstacle) { return obstacle }
  if @cost(move) <= @purse { return none }
  if move.wagons_to() is none { :too_poor } else { :dear_wagons }
}

// Why a move couldn't be made however full the purse was.
fn Journey.obstacle(self, move: Move) -> Refusal? {
  if @ending is not none { return :ended }
  if @town() == :paris and move is not :show(_) { return :in_paris }
  if move is :walk(to) {
    if @giraffe.is_tired() { return :tired }
    return if @giraffe.road_to(to) is none { :no_road } else { none }
  }

  if move == :rest(:field) { return none }
  town = @town() else return :out_of_town
  if move is :hire(commission) {
    if commission.medium.needs_printer() and not town.is_city { return :no_printer }
    if @rumors.has(commission.rumor(town, @hour())) { return :already_sent }
  }

  if move.wagons_to() is some(to) and wagons.cost(town, to) is none { return :no_wagons }
  if move == :rest(:orangery) and not town.is_city { return :no_orangery }
  if move is :buy_hay(bales) and @giraffe.hay + bales > cart_bales { return :cart_full }
  if move == :buy_coat and @giraffe.coat == coat_days { return :coat_is_new }
  none
}

pub fn Journey.allows(self, move: Move) -> Bool { @refusal(move) is none }

// Its claims are in six groups: which moves can be made, and then the date, the giraffe, the
// tickets, the money and the stops.
pub fn Journey.play(edit self, move: Move) {
  spec is_showing = move.booking() is not none

  // WHICH MOVES CAN BE MADE. A refused one changes nothing, and they're all refused after the end.
  claim if fails { identical(self, old self) }
  claim if old @ending is not none { fails }

  // She can be shown in any town. Wagons need a town that they go to, and their whole cost first.
  claim if is_showing and old @ending is none {
    succeeds
      == (old @town() is some(town)
        and (move.wagons_to() is not some(to)
          or (wagons.cost(town, to) is some(cost) and cost <= old @purse)))
  }

  // Until Paris, she can always rest in a field, and takes any road unless she's tired.
  claim if move == :rest(:field) and old @ending is none { succeeds == (old @town() != :paris) }
  claim if move is :walk(to) and old @ending is none and old @town() != :paris {
    succeeds == (old @giraffe.fatigue < 8 and old @giraffe.road_to(to) is not none)
  }

  // THE DATE. Showing, walking and resting take one day each.
  claim if succeeds {
    @day == old @day + (if is_showing or move is :walk(_) | :rest(_) { 1 } else { 0 })
  }

  // A showing in Paris ends the journey, which is judged by that morning's astonishment.
  claim if succeeds { (@ending is some(:presented(_))) == (old @town() == :paris) }
  claim if succeeds and @ending is some(:presented(at_debut)) {
    at_debut == (old self).astonishment_this_morning()
  }

  // THE GIRAFFE. Only a walk moves her, by one stage, and it always tires her.
  claim if succeeds and move is :walk(to) {
    giraffe.is_one_stage_on(old @giraffe.place, to, @giraffe.place)
      and @giraffe.fatigue >= old @giraffe.fatigue + 2
  } else {
    @giraffe.place == old @giraffe.place
  }

  // Only a rest relieves her.
  claim if succeeds and move is :rest(_) {
    least_relief = if old @is_raining() { 0 } else { 1 }
    @giraffe.fatigue <= max(0, old @giraffe.fatigue - least_relief)
  } else {
    @giraffe.fatigue >= old @giraffe.fatigue
  }

  // THE TICKETS. The crowd is the one drawn by the news that has arrived by that morning. Wagons
  // add up to 500 of those who'd pay in their own town, who then count as having paid there.
  claim if succeeds and move.booking() is some(booking) and old @town() is some(town) {
    on_foot = (old self).crowd_this_morning(town, booking.price)
    willing = if booking.wagons_to is some(to) {
      (old self).crowd_this_morning(to, booking.price)
    } else {
      0
    }

    @journal.last()?.showing?.crowd == on_foot + min(willing, 500)
      and @box_office.paid(town) == old @box_office.paid(town) + on_foot
      and if booking.wagons_to is some(to) {
        @box_office.paid(to) == old @box_office.paid(to) + min(willing, 500)
      }
  }

  // No other tickets are sold, and nobody in Paris pays before her debut.
  claim every town: Town {
    (is_showing and old @town() == town)
      or move.wagons_to() == town
      or @box_office.paid(town) == old @box_office.paid(town)
  }

  claim old @town() == :paris or @box_office.paid(:paris) == old @box_office.paid(:paris)

  // THE MONEY. A showing is the one that was forecast. The purse gains no more than its crowd paid,
  // and loses no more than any wagons cost. No other move earns anything.
  claim if succeeds and move.booking() is some(booking) and old @town() is some(town) {
    forecast = (old self).showing(town, booking.price, wagons_to: booking.wagons_to)
    @journal.last()?.showing == forecast
      and @purse == old @purse + forecast.profit()
      and (@purse - old @purse) * 20 <= forecast.crowd * booking.price
      and @purse >= old @purse - (old self).cost(move)
  } else {
    @purse <= old @purse
  }

  // THE STOPS. A move only touches the one that she's in, until they're all dropped.
  spec stops = old @itinerary.stops
  claim if succeeds and @can_plan() {
    if stops.first() is some(first) and old @town() == first.town {
      match move {
        :walk(_) => @itinerary.stops == stops[1..]
        else => @itinerary.stops.size == stops.size
          and @itinerary.stops[1..] == stops[1..]
          and @itinerary.stops[0].town == first.town
          and @itinerary.stops[0].waiting
            == max(0, first.waiting - (if move is :rest(_) { 1 } else { 0 }))
          and @itinerary.stops[0].showings
            == max(0, first.showings - (if is_showing { 1 } else { 0 }))
      }
    } else {
      @itinerary.stops == stops
    }
  }

  if @refusal(move) is some(refusal) { fail refusal }

  var entry = Entry { day: @day, place: @giraffe.place, move, francs: -@cost(move) }
  match move {
    :show(price) | :show_with_wagons(price, _) => {
      showing = @showing(@here(), price, wagons_to: move.wagons_to())
      @hold(showing)
      entry = Entry { ..entry, francs: showing.profit(), showing }
    }
    :walk(to) => {
      if to == :paris { @itinerary.revise(:clear) } else { @itinerary.walk_out_of(@giraffe.place) }
      @giraffe.walk(to, @is_raining())
    }
    :rest(lodging) => {
      @itinerary.count_rest(@giraffe.place)
      @giraffe.rest(lodging, @is_raining())
    }
    :buy_hay(bales) => @giraffe.load_hay(bales)
    :buy_coat => @giraffe.put_on_new_coat()
    :hire(commission) => @rumors.push(commission.rumor(@here(), @hour()))
  }

  @purse += entry.francs
  @journal.push(entry)
  if move.takes_a_day() { @end_day() }
}

fn Journey.here(self) -> Town { @town() else panic("that move is refused on the road") }

fn Journey.hold(edit self, showing: Showing) {
  proved require 0 <= showing.on_foot() <= showing.town.residents - @box_office.paid(showing.town)
  proved require if showing.trip is some(trip) {
    trip.town != showing.town
      and 0 <= trip.passengers <= trip.town.residents - @box_office.paid(trip.town)
  }

  proved require @town() == showing.town

  // The passengers have paid as residents of their own town, so they won't pay again there.
  @box_office.admit(showing.town, showing.on_foot())
  if showing.trip is some(trip) { @box_office.admit(trip.town, trip.passengers) }
  @itinerary.count_showing(@giraffe.place)
  @giraffe.pose(showing.mood.strain)
  if showing.town == :paris {
    @ending = :presented(@astonishment())
  } else if publicity.word_of_mouth(showing, @hour() + hours_per_day) is some(word) {
    @rumors.push(word)
  }
}

fn Journey.end_day(edit self) {
  proved require @day < last_day or (@day == last_day and @ending is some(:presented(_)))

  is_in_paris = @town() == :paris
  @day += 1
  if @day >= last_day and not is_in_paris { (@ending, @itinerary) = (:too_late, Itinerary()) }
}
