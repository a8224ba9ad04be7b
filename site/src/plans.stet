// What the player is looking at and thinking of doing. None of this is saved.
import ./rules/box_office { Price }
import ./rules/journey { Journey }
import ./rules/outlook/distances
import ./rules/publicity { Commission, Medium }
import ./rules/roads
import ./rules/rumor { Courier, Rumor, Tale }
import ./rules/towns { Town }
import ./state

// Everything that the player has chosen. Each lasts for as long as `carried_over` says.
data Choices {
  tab: Tab? = none,
  town: Town? = none,
  price: Price? = none,
  wagons_to: Town? = none,
  carrier: Carrier = :peddler,
  tale: Tale = :plain,
  prefers_her_route: Bool = false,
}

// All that can make a choice lapse. `town` is none on the road, and `last_walk` is a day.
data Situation { seed: Int, day: Int, town: Town?, last_walk: Int?, shows_verdict: Bool }

// What's left of the choices once things have moved on. One that isn't named here lasts until
// there's a new journey.
fn Choices.carried_over(self, before: Situation, now: Situation) -> Choices {
  if now.seed != before.seed { return Choices {} }
  is_elsewhere = now.town != before.town

  // Another tab may have walked her out of the town and back.
  has_left = is_elsewhere or now.last_walk != before.last_walk

  var left = self
  if has_left { left.price = none }
  if has_left or now.day != before.day { left.wagons_to = none }
  if is_elsewhere and now.town == left.town { left.town = none }

  // A replay moves her too, and mustn't turn the desk away from the accounts.
  if is_elsewhere and not now.shows_verdict { left.tab = none }
  left
}

live here = state.journey.town()

live situation = Situation {
  seed: state.seed,
  day: state.journey.day,
  town: @here,
  last_walk: state.journey.journal.last_where(entry => entry.move is :walk(_))?.day,
  shows_verdict: state.verdict_shown is not none,
}

// The choices as they stood in the latest situation that has been noted.
var kept = Choices {}
var kept_in = @situation

// A choice lapses here at once, so the page is never drawn with the last town's wagons.
live choices = @kept.carried_over(@kept_in, @situation)

fn keep(take latest: Choices) { (@kept, @kept_in) = (latest, @situation) }

// This stops a choice that has lapsed from coming back, as it might when she returns to a town.
task forget_what_has_lapsed {
  restart on @situation

  keep(@choices)
}

pub table Tab | label: Str {
  exhibit     | "Show her"
  spread      | "Spread the word"
  travel      | "Travel"
  itinerary   | "Itinerary"
  verdict     | "The verdict"
  accounts    | "Accounts"
}

fn Tab.is_open(self, place: Town?, is_over: Bool) -> Bool {
  match self {
    :exhibit => not is_over and place is not none
    :spread => not is_over and place is not none and place != :paris
    :travel | :itinerary => not is_over and place != :paris
    :verdict => is_over
    :accounts => true
  }
}

pub live open_tabs = Tab.all.filter(other => other.is_open(@here, state.verdict_shown is not none))

pub live tab = if @choices.tab is some(chosen) and @open_tabs.has(chosen) {
  chosen
} else {
  @open_tabs[0]
}

pub fn turn_to(other: Tab) { keep(Choices { ..@choices, tab: other }) }

// With a value of its own, another choice doesn't set off a new search for the next city.
live chosen_town = @choices.town

// The town whose prospects are shown, and to which a peddler would be sent.
pub live town = @chosen_town else next_city(state.journey)

pub fn look_at(other: Town) { keep(Choices { ..@choices, town: other }) }

// The nearest city to the north that news still has time to get to before she does.
fn next_city(journey: Journey) -> Town {
  last_town = match journey.giraffe.place {
    :in_town(from) | :on_road(from, _, _) => from
  }

  ahead = Town.all.filter(city => {
    city.is_city and city.y < last_town.y and roads.distance(last_town, city) > 1
  })

  ahead.min_by(city => (distances.stages_to(journey, city), city.y)) else :paris
}

// This is none until a price is chosen.
pub live price = @choices.price

// They stay chosen even if they can no longer be afforded.
pub live wagons_to = @choices.wagons_to

pub fn choose_price(sous: Price) { keep(Choices { ..@choices, price: sous }) }

pub fn choose_wagons(to: Town?) { keep(Choices { ..@choices, wagons_to: to }) }

// A Carrier is one of the three tiles that the player picks from. With a peddler's town and way
// added, it becomes a Medium, which is what's paid for and saved. A Courier is whoever then takes
// the news along the roads, and sets its pace and loudness. Some of those are hired by nobody.
pub table Carrier | label: Str  | courier: Courier | order: Str {
  peddler         | "Peddler"   | :peddler         | "Send the peddler"
  handbills       | "Handbills" | :handbills       | "Print the handbills"
  gazette         | "Gazette"   | :gazette         | "Run it in the gazette"
}

pub live carrier = @choices.carrier
pub live tale = @choices.tale
live prefers_her_route = @choices.prefers_her_route

pub fn choose_carrier(other: Carrier) { keep(Choices { ..@choices, carrier: other }) }

pub fn choose_tale(other: Tale) { keep(Choices { ..@choices, tale: other }) }

pub fn choose_way(is_her_route: Bool) {
  keep(Choices { ..@choices, prefers_her_route: is_her_route })
}

// This is none unless the town is ahead on her route.
pub live peddler_on_route = state.journey.peddler_on_route(@town)

live medium: Medium = match @carrier {
  :peddler => if @prefers_her_route and @peddler_on_route is some(peddler) {
    peddler
  } else {
    :peddler(@town)
  }
  :handbills => :handbills
  :gazette => :gazette
}

pub live commission = Commission { medium: @medium, tale: @tale }

// The rumor that's being composed, which the map and the chart show in outline.
pub live draft: Rumor? = if @tab == :spread and @here is some(from) {
  @commission.rumor(from, state.journey.hour())
} else {
  none
}
