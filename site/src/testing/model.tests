// The game written again, plainly and with its own figures, to compare with the real one over whole
// journeys. It shares only the towns, the routes between them and the almanac.
import random { Rng }
import ../rules/almanac { Almanac }
import ../rules/box_office { Price }
import ../rules/crowd { Mood }
import ../rules/giraffe { Bales, Lodging }
import ../rules/itinerary { Revision, Showings, Stop, Waiting }
import ../rules/journey { Ending, Journey, Move }
import ../rules/publicity { Commission, Medium }
import ../rules/roads
import ../rules/rumor { Courier, Tale }
import ../rules/towns { Town }

// That's the hours for a stage, and the excitement at best.
table habits(courier: Courier) -> (Int, Int) {
  :peddler   => (12, 20)
  :handbills => (8, 28)
  :gazette   => (4, 36)
  :sailors   => (48, 50)
  :admirers  => (14, 8)
  :grumblers => (6, -25)
  :rioters   => (4, -45)
}

// These are for the truth, a tall tale and a monstrous lie.
const pulls = [100, 160, 230]
const letdowns = [0, 42, 84]
const spoils = [2, 10, 22]

data Report { town: Town, hour: Int, courier: Courier, tale: Tale }

// She has `walked` stages from `from` toward `to`, and is in a town when they're the same.
data Model {
  almanac: Almanac,
  day: Int = 0,
  purse: Int = 0,
  from: Town = :marseille,
  to: Town = :marseille,
  walked: Int = 0,
  fatigue: Int = 0,
  hay: Int = 3,
  coat: Int = 0,
  paid: List<Int> = List.filled(Town.all.size, 0),
  reports: List<Report> = [],
  hired_today: List<Commission> = [],
  ending: Ending? = none,
  stops: List<Stop> = [],
}

fn Model.is_past_planning(self) -> Bool { @ending is not none or @to == :paris }

fn Model.plan(edit self, revision: Revision) {
  if @is_past_planning() { return }
  @stops = match revision {
    :add(town) if town == :paris or @stops.any(stop => stop.town == town) => copy @stops
    :add(town) => @stops + [Stop { town, waiting: 0, showings: 1 }]
    :set_stay(new) => @stops.map(stop => if stop.town == new.town { new } else { stop })
    :remove(town) => @stops.filter(stop => stop.town != town)
    :clear => []
    :move(town, before) => {
      rank = @stops.find_where(stop => stop.town == before) else 99
      @stops.sorted_by(stop => {
        if stop.town == town { 2 * rank - 1 } else { 2 * (@stops.find(stop) else 0) }
      })
    }
  }
}

// `was_in` is the town that she was in before the move.
fn Model.keep_up(edit self, move: Move, was_in: Town?) {
  if edit @stops.first() is some(first) and first.town == was_in {
    if move is :rest(_) { first.waiting = max(0, first.waiting - 1) }
    if move is :show(_) | :show_with_wagons(_, _) { first.showings = max(0, first.showings - 1) }
  }

  if move is :walk(_) and @stops.first()?.town == was_in {
    @stops.retain(stop => stop.town != was_in)
  }

  if @is_past_planning() { @stops.clear() }
}

// The towns on her route, after the one that she's in or bound for.
fn Model.route(self) -> List<Town> {
  var towns = [@to].map(town => town)
  for goal in @stops.map(stop => stop.town) + [Town.paris] {
    towns += roads.route(towns[towns.size - 1], goal).map(hop => hop.to)
  }

  towns[1..]
}

fn Model.tell(edit self, towns: [Town], courier: Courier, tale: Tale, day: Int) {
  for town in towns {
    hour = day * 24 + roads.distance(@from, town) * habits(courier).0
    @reports.push(Report { town, hour, courier, tale })
  }
}

fn Model.within(self, stages: Int) -> List<Town> {
  Town.all.filter(town => roads.distance(@from, town) <= stages)
}

fn Model.heard_in(self, town: Town) -> List<Report> {
  @reports.filter(report => report.town == town and report.hour <= @day * 24)
}

fn Model.astonishment(self) -> Int {
  if @ending is some(:presented(at_debut)) { return at_debut }
  var left = 100
  for report in @heard_in(:paris) {
    left -= spoils[Int(report.tale)] + 2 * ((@day * 24 - report.hour) / 24)
    if report.courier == :grumblers { left -= 12 }
    if report.courier == :rioters { left -= 22 }
  }

  max(0, left)
}

// A town's excitement, and the letdown that's in store.
fn Model.talk(self, town: Town) -> (Int, Int) {
  var loudest = List.filled(Courier.all.size, 0), letdown = 0
  for report in @heard_in(town) {
    age = @day * 24 - report.hour
    force = max(0, min(100 * age / 96, 100 * (288 - age) / 192))
    stir = habits(report.courier).1 * pulls[Int(report.tale)] * force / 10_000
    if stir.abs() > loudest[Int(report.courier)].abs() { loudest[Int(report.courier)] = stir }
    if force > 0 { letdown = max(letdown, letdowns[Int(report.tale)]) }
  }

  (loudest.sum().clamp(0, 100), letdown)
}

// Lets in up to `most` of a town's people, and returns how many that was and how angry they are.
fn Model.let_in(edit self, town: Town, price: Int, most: Int) -> (Int, Int) {
  temper = @almanac.temper(town)
  (excitement, letdown) = @talk(town)
  var interest = min(100, (if temper == :curious { 20 } else { 5 }) + excitement * 9 / 10)
  if @almanac.is_raining(@day) { interest = interest * 2 / 3 }
  willing = town.residents * interest / 100 * (town.top_price - price) / town.top_price
  crowd = (willing - @paid[Int(town)]).clamp(0, most)
  @paid[Int(town)] += crowd

  wrath = match temper {
    :credulous => 50
    :quarrelsome => 160
    else => 100
  }

  dearness = 100 * price / town.top_price
  (crowd, if crowd == 0 { 0 } else { letdown * wrath * (100 + 2 * dearness) / 30_000 })
}

fn Model.show(edit self, price: Int, wagons_to: Town?) {
  town = @from
  var (crowd, anger) = @let_in(town, price, town.residents)
  if wagons_to is some(other) {
    (passengers, their_anger) = @let_in(other, price, 500)
    (crowd, anger) = (crowd + passengers, max(anger, their_anger))
  }

  (refunded, strain) = if anger >= 55 { (40, 4) } else if anger >= 30 { (15, 2) } else { (0, 1) }

  takings = crowd * price / 20
  @purse += takings - takings * refunded / 100
  if town == :paris {
    @ending = :presented(@astonishment())
  } else if crowd >= 300 {
    if anger < 15 { @tell(@within(3), :admirers, :plain, @day + 1) }
    if 30 <= anger < 55 { @tell(@within(6), :grumblers, :plain, @day + 1) }
    if anger >= 55 { @tell(@within(10), :rioters, :plain, @day + 1) }
  }

  @spend_day(strain, false)
}

fn Model.spend_day(edit self, exertion: Int, is_outdoors: Bool) {
  is_wet = is_outdoors and @almanac.is_raining(@day)
  hardships = [@hay == 0, is_wet and @coat == 0].count(is_so => is_so)
  @fatigue = (@fatigue + exertion + 2 * hardships).clamp(0, 12)
  @hay = max(0, @hay - 1)
  if is_wet { @coat = max(0, @coat - 1) }
  @hired_today.clear()
  @day += 1
  if @day == 56 and @from != :paris { @ending = :too_late }
}

fn Model.pay(edit self, francs: Int) -> Bool {
  if francs > @purse { return false }
  @purse -= francs
  true
}

fn Model.walk(edit self, to: Town) -> Bool {
  road = roads.between(@from, to) else return false
  if @fatigue >= 8 or (@walked > 0 and to != @to) { return false }
  (@to, @walked) = (to, @walked + 1)
  if @walked == road.stages { (@from, @walked) = (to, 0) }
  @spend_day(if road.is_steep { 3 } else { 2 }, true)
  true
}

// He takes the model's own route, so this checks the `via` that the real game gave him.
fn Model.hire_on_route(edit self, bound_for: Town, tale: Tale) -> Bool {
  var way = [@from].map(town => town), stages = 0, reports = List<Report>()
  reports.push(Report { town: @from, hour: @day * 24, courier: :peddler, tale })
  for town in @route() {
    stages += roads.between(way[way.size - 1], town)?.stages else panic("there's no such road")
    if not way.has(town) {
      reports.push(Report { town, hour: @day * 24 + stages * 12, courier: :peddler, tale })
    }

    way.push(town)
    if town == bound_for { break }
  }

  // If her way is the shortest, he's the same peddler as any other.
  if way[1..] == roads.route(@from, bound_for).map(hop => hop.to) {
    return @hire(Commission { medium: :peddler(bound_for), tale })
  }

  commission = Commission { medium: :peddler_on_route(way, bound_for), tale }
  if @hired_today.has(commission) or not @pay(25 * stages) { return false }
  @hired_today.push(commission)
  @reports += reports
  true
}

fn Model.hire(edit self, commission: Commission) -> Bool {
  (courier, francs, towns) = match commission.medium {
    :peddler_on_route(_, to) => return @hire_on_route(to, commission.tale)
    :peddler(to) => {
      on_the_way = roads.route(@from, to).map(hop => hop.from) + [to]
      (Courier.peddler, 25 * max(1, roads.distance(@from, to)), on_the_way)
    }
    :handbills => (Courier.handbills, 350, @within(6))
    :gazette => (Courier.gazette, 600, @within(1000))
  }

  if courier != :peddler and not @from.is_city { return false }
  if @hired_today.has(commission) or not @pay(francs) { return false }
  @hired_today.push(commission)
  @tell(towns, courier, commission.tale, @day)
  true
}

// Returns false if the move is refused.
fn Model.play(edit self, move: Move) -> Bool {
  if @ending is not none or (@from == :paris and move is not :show(_)) { return false }
  if @walked > 0 and move is not :walk(_) | :rest(:field) { return false }
  match move {
    :show(price) => @show(price, none)
    :show_with_wagons(price, to) => {
      road = roads.between(@from, to) else return false
      if to == :paris or road.stages > 2 or not @pay(60 * road.stages) { return false }
      @show(price, to)
    }
    :walk(to) => return @walk(to)
    :hire(commission) => return @hire(commission)
    :rest(:field) => @spend_day(-4, true)
    :rest(:stable) if @purse >= 120 => {
      @purse -= 120
      @spend_day(-7, false)
    }
    :rest(:orangery) if @purse >= 300 and @from.is_city => {
      @purse -= 300
      @spend_day(-12, false)
    }
    :buy_coat if @purse >= 140 and @coat < 4 => (@purse, @coat) = (@purse - 140, 4)
    :buy_hay(bales) if @purse >= bales * @from.hay_price and @hay + bales <= 10 => {
      (@purse, @hay) = (@purse - bales * @from.hay_price, @hay + bales)
    }
    else => return false
  }

  true
}

fn any_move(edit rng: Rng, ahead: Town) -> Move {
  anywhere = Town.all[rng.below(Town.all.size)]
  media = [Medium.peddler(ahead), :peddler(ahead), :peddler(anywhere), :handbills, :gazette]
  match rng.below(8) {
    0 => :walk(anywhere)
    1 => :show(Price(1 + rng.below(40)))
    2 => :rest(Lodging.all[rng.below(3)])
    3 => :buy_hay(Bales(rng.below(11)))
    4 => :buy_coat
    else => :hire(Commission { medium: media[rng.below(5)], tale: Tale.all[rng.below(3)] })
  }
}

// Moves that are drawn evenly leave her penniless in Provence, so most of these are sensible.
fn likely_move(edit rng: Rng, model: Model) -> Move {
  ahead = model.route().first() else :paris
  if rng.below(3) == 0 { return any_move(edit rng, ahead) }
  if model.walked == 0 {
    if model.paid[Int(model.to)] == 0 { return :show(Price(model.to.top_price / 2)) }
    if model.hired_today.is_empty() and model.purse >= 100 and model.fatigue < 8 {
      return :hire(Commission { medium: :peddler(ahead), tale: Tale.all[rng.below(3)] })
    }

    if model.hay < 4 and model.purse >= 200 { return :buy_hay(5) }
  }

  if model.fatigue >= 8 { return :rest(:field) }
  if model.stops.first() is some(stop) and stop.town == model.from and rng.below(4) > 0 {
    if stop.waiting > 0 { return :rest(:field) }
    if stop.showings > 0 and model.walked == 0 { return :show(4) }
  }

  :walk(if model.walked > 0 { model.to } else { ahead })
}

// Most are sent to a town that's one road away, however long the road is.
fn any_wagons(edit rng: Rng, model: Model) -> Move {
  neighbors = Town.all.filter(town => roads.between(model.from, town) is not none)
  towns = if rng.below(8) == 0 { model.within(4) } else { neighbors }
  :show_with_wagons(Price(1 + rng.below(model.from.top_price)), towns[rng.below(towns.size)])
}

// Most stops are nearby, so that she comes to them.
fn any_revision(edit rng: Rng, model: Model) -> Revision {
  nearby = model.within(if rng.below(8) == 0 { 99 } else { 3 })
  town = nearby[rng.below(nearby.size)]
  chosen = model.stops.get(rng.below(model.stops.size + 1))?.town
  match rng.below(12) {
    0 => :clear
    1 => :remove(chosen else town)
    2 | 3 => :move(model.stops.last()?.town else town, chosen)
    4..=7 => {
      (waiting, showings) = (Waiting(rng.below(8)), Showings(rng.below(4)))
      :set_stay(Stop { town: chosen else town, waiting, showings })
    }
    else => :add(town)
  }
}

// Returns the finished journey, which the page's tests use too.
pub fn play_both(seed: Int) -> Journey {
  play_out(seed, false, _ => {})
}

// A journey whose stops keep being revised, as it was before each move.
pub fn planned_moments(seed: Int) -> List<Journey> {
  var moments = List<Journey>()
  _ = play_out(seed, true, journey => moments.push(journey))
  moments
}

// A finished journey with wagons, and with stops if the seed isn't a multiple of three.
pub fn play_with_wagons(seed: Int) -> Journey {
  play_out(seed, seed % 3 != 0, _ => {}, sends_wagons: true)
}

fn play_out(
  seed: Int,
  makes_plans: Bool,
  before_move: fn(Journey),
  sends_wagons: Bool = false,
) -> Journey {
  var journey = Journey(seed)
  var model = Model { almanac: Almanac(seed) }
  var rng = random.stream(seed, 1)
  model.tell([:marseille, :aix], :sailors, :plain, -4)
  while model.ending is none {
    // Stops all the way leave her no time for Paris, so half of these journeys plan only near it.
    is_planning = makes_plans and (seed % 2 == 0 or roads.distance(model.to, :paris) <= 4)
    while is_planning and rng.below(4) == 0 {
      revision = any_revision(edit rng, model)
      var revised = copy journey.itinerary
      revised.revise(revision)
      journey.plan(revised)
      model.plan(revision)
      expect (revision, journey.itinerary.stops) == (revision, model.stops)
    }

    var move = likely_move(edit rng, model)
    if is_planning and model.walked == 0 and model.to != :paris and rng.below(4) == 0 {
      town = model.route()[rng.below(min(6, model.route().size))]
      peddler = journey.peddler_on_route(town)
      expect (peddler is none) == (town == model.to)
      if peddler is some(medium) {
        move = :hire(Commission { medium, tale: Tale.all[rng.below(3)] })
      }
    }

    if sends_wagons and rng.below(if move is :show(_) { 2 } else { 12 }) == 0 {
      move = any_wagons(edit rng, model)
    }

    was_in = journey.town()
    (old_rumors, old_reports) = (journey.rumors.size, model.reports.size)
    is_allowed = model.play(move)
    expect (move, journey.allows(move)) == (move, is_allowed)
    if not is_allowed { continue }

    before_move(journey)
    journey.play(move)
    model.keep_up(move, was_in)
    expect (move, journey.itinerary.stops) == (move, model.stops)
    expect journey.route().map(visit => visit.hop.to)
      == if model.walked == 0 { model.route() } else { [model.to] + model.route() }
    animal = journey.giraffe
    expect (journey.day, journey.purse, journey.ending) == (model.day, model.purse, model.ending)
    expect [animal.fatigue, animal.hay, animal.coat] == [model.fatigue, model.hay, model.coat]
    expect animal.place
      == if model.walked == 0 {
        :in_town(model.to)
      } else {
        :on_road(model.from, model.to, model.walked)
      }

    expect Town.all.map(town => journey.box_office.paid(town)) == model.paid
    expect journey.astonishment() == model.astonishment()
    expect (journey.rumors.size > old_rumors) == (model.reports.size > old_reports)
    if journey.rumors.get(old_rumors) is some(sent) {
      heard = Town.all.filter_map(town => sent.arrival(town).map(hour => (town, hour)))
      reports = model.reports[old_reports..]
      expect heard
        == reports.sorted_by(report => Int(report.town)).map(report => (report.town, report.hour))
    }
  }

  journey
}

test "any journey agrees with the plain model" (seed: Int) { _ = play_both(seed) }

test "any journey with stops agrees with the plain model" (seed: Int) { _ = planned_moments(seed) }

test "any journey with wagons agrees with the plain model" (seed: Int) {
  _ = play_with_wagons(seed)
}

test "the wagons that are compared come back full, part full and empty, to crowds of every mood" {
  journal = List.filled_by(100, seed => play_with_wagons(seed)).flat_map(journey => journey.journal)
  showings = journal.filter_map(entry => entry.showing).filter(showing => showing.trip is not none)
  expect showings.count(showing => showing.passengers() == 500) >= 20
  expect showings.count(showing => 0 < showing.passengers() < 500) >= 20
  expect showings.count(showing => showing.passengers() == 0) >= 20
  expect showings.count(showing => 0 == showing.on_foot() < showing.crowd) >= 20
  expect showings.count(showing => showing.on_foot() < 300 <= showing.crowd) >= 20
  expect showings.count(showing => showing.profit() < 0) >= 20
  for mood in Mood.all { expect showings.count(showing => showing.mood == mood) >= 20 }
}

test "the journeys with stops wait in them, double back and come to Paris" {
  moments = List.filled_by(40, seed => planned_moments(seed)).flat_map(journeys => journeys)
  stays = moments.filter_map(journey => journey.itinerary.current(journey.giraffe.place))
  expect stays.count(stop => stop.waiting > 0) >= 100
  expect moments.count(journey => journey.route().any(visit => visit.hop.to == journey.town()))
    >= 100
  expect moments.count(journey => not journey.can_plan()) >= 5

  // Some peddlers double back too.
  rumors = moments.filter_map(journey => journey.rumors.last())
  expect rumors.count(rumor => rumor.legs.any(leg => rumor.arrival(leg.to) != leg.arrives)) >= 20
}

test "the journeys that are compared meet every courier and both endings" {
  journeys = List.filled_by(100, seed => play_both(seed))
  for courier in Courier.all {
    expect journeys.count(journey => journey.rumors.any(rumor => rumor.courier == courier)) >= 5
  }

  expect journeys.count(journey => journey.ending == :too_late) >= 10
  expect journeys.count(journey => journey.ending is some(:presented(1..=99))) >= 10
}
