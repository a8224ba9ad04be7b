// Each later journey has its own weather and tempers. These tests look for a way to win it, with no
// moves but those that a player has.
import random { Rng }
import ../testing/journeys { play_if_allowed, walk_to, wettest_seeds }
import ./almanac { Almanac, last_day }
import ./box_office { Price }
import ./giraffe { Bales }
import ./journey { Journey }
import ./publicity { Commission, Medium }
import ./rumor { Tale }
import ./towns { Town }

// `tales` are what the peddler, the handbills and the gazette say as she sets out for the town, and
// `rests` are the days that she waits there before she's shown.
data Stop { town: Town, tales: List<Tale?>, price: Price, rests: Int = 0 }

const tours: List<List<Town>> = [
  [:aix, :avignon, :valence, :lyon, :roanne, :moulins, :nevers, :bourges, :orleans, :paris],
  [:aix, :avignon, :nimes, :le_puy, :clermont, :moulins, :nevers, :bourges, :orleans, :paris],
  [:aix, :avignon, :valence, :lyon, :chalon, :dijon, :troyes, :paris],
]

fn modest_plan(tour: [Town]) -> List<Stop> {
  tour.map(town => Stop { town, tales: [:plain, none, none], price: Price(town.top_price / 2) })
}

fn visit(edit journey: Journey, stop: Stop) {
  for i, medium in [Medium.peddler(stop.town), :handbills, :gazette] {
    if stop.tales[i] is some(tale) {
      play_if_allowed(edit journey, :hire(Commission { medium, tale }))
    }
  }

  play_if_allowed(edit journey, :buy_hay(Bales(max(0, 6 - journey.giraffe.hay))))
  wet_days = [0, 1, 2, 3].count(ahead => journey.almanac.is_raining(journey.day + ahead))
  if wet_days > journey.giraffe.coat + 1 { play_if_allowed(edit journey, :buy_coat) }
  walk_to(edit journey, stop.town)
  for _ in 0..stop.rests { play_if_allowed(edit journey, :rest(:field)) }
  play_if_allowed(edit journey, :show(stop.price))
}

fn follow(plan: [Stop], seed: Int) -> Verdict {
  var journey = Journey(seed)
  journey.play(:show(8))
  for stop in plan { visit(edit journey, stop) }
  judge(journey.ending else panic("a plan ends in Paris"), journey.purse)
}

fn vary(edit stop: Stop, edit rng: Rng) {
  match rng.below(4) {
    0 => stop.rests = rng.below(3)
    1 => stop.price = Price(1 + rng.below(stop.town.top_price / 2))
    else => stop.tales[rng.below(3)] = Tale.all.get(rng.below(4))
  }
}

// How near a plan came to winning.
fn promise(result: Verdict) -> (Int, Int) {
  (min(result.astonishment, astonished_at), result.purse)
}

// Makes small changes to a plan, and keeps each that does no harm.
fn improves_to_a_win(take plan: List<Stop>, seed: Int, edit rng: Rng) -> Bool {
  var best = follow(plan, seed)
  for _ in 0..500 {
    if best.outcome == :triumph { return true }
    var other = copy plan
    for _ in 0..=rng.below(4) {
      i = rng.below(other.size)
      vary(edit other[i], edit rng)
    }

    tried = follow(other, seed)
    if promise(tried) >= promise(best) { (plan, best) = (other, tried) }
  }

  false
}

fn finds_a_win(seed: Int) -> Bool {
  var rng = random.new(1)
  for attempt in 0..40 {
    if improves_to_a_win(modest_plan(tours[attempt % tours.size]), seed, edit rng) { return true }
  }

  false
}

test "any journey can be won" (seed: Int) { expect finds_a_win(seed) }

test "even the wettest journeys can be won" {
  set_time_limit(120s)
  for seed in wettest_seeds {
    weather = Almanac(seed)
    expect List.filled_by(last_day + 1, day => day).count(day => weather.is_raining(day)) >= 44
    expect (seed, finds_a_win(seed)) == (seed, true)
  }
}

test "no tour wins without rumors" (seed: Int) {
  for tour in tours {
    silent = modest_plan(tour).map(stop => Stop { ..stop, tales: [none, none, none] })
    expect follow(silent, seed).outcome != :triumph
  }
}
