// What the player is looking at and thinking of doing. None of this is saved.
import ./rules/box_office { Price }
import ./rules/journey { Journey }
import ./rules/outlook/distances
import ./rules/publicity { Commission, Medium }
import ./rules/roads
import ./rules/rumor { Courier, Rumor, Tale }
import ./rules/towns { Town }
import ./state

var chosen_town: Town? = none

// The town whose prospects are shown, and to which a peddler would be sent.
pub live town = @chosen_town else next_city(state.journey)

pub fn look_at(other: Town) { @chosen_town = other }

// The nearest city to the north that news still has time to get to before she does.
fn next_city(journey: Journey) -> Town {
  last_town = match journey.giraffe.place {
    :in_town(from) | :on_road(from, _, _) => from
  }

  ahead = Town.all.filter(city => {
    city.is_city and city.y < last_town.y and roads.distance(last_town, city) > 1
  })

  ahead.min_by(city => (distances.stages_to(journey, city), city.y)) else :paris
}

live here = state.journey.town()

pub table Tab | label: Str {
  exhibit     | "Show her"
  spread      | "Spread the word"
  travel      | "Travel"
  itinerary   | "Itinerary"
  verdict     | "The verdict"
  accounts    | "Accounts"
}

fn Tab.is_open(self, place: Town?, is_over: Bool) -> Bool {
  match self {
    :exhibit => not is_over and place is not none
    :spread => not is_over and place is not none and place != :paris
    :travel | :itinerary => not is_over and place != :paris
    :verdict => is_over
    :accounts => true
  }
}

pub live open_tabs = Tab.all.filter(other => other.is_open(@here, state.verdict_shown is not none))

var chosen_tab: Tab? = none

pub live tab = if @chosen_tab is some(chosen) and @open_tabs.has(chosen) {
  chosen
} else {
  @open_tabs[0]
}

pub fn turn_to(other: Tab) { @chosen_tab = other }

// One stay in a town. If she leaves and comes back, that's another.
data Stay { town: Town?, last_walk: Int? }

live stay = Stay {
  town: @here,
  last_walk: state.journey.journal.last_where(entry => entry.move is :walk(_))?.day,
}

// Each choice says what it was made for, so it lapses at once, whichever tab moves her on.
var chosen_price: (Price, Stay)? = none
var chosen_wagons: (Town?, Stay, Int)? = none

// This is none until a price is chosen, and lasts until she leaves the town.
pub live price: Price? = if @chosen_price is some((sous, stay)) and stay == @stay {
  sous
} else {
  none
}

// These last until a day passes, even if they can no longer be afforded.
pub live wagons_to: Town? = if @chosen_wagons is some((to, stay, day))
    and stay == @stay
    and day == state.journey.day {
  to
} else {
  none
}

pub fn choose_price(sous: Price) { @chosen_price = (sous, @stay) }

pub fn choose_wagons(to: Town?) { @chosen_wagons = (to, @stay, state.journey.day) }

pub table Carrier | label: Str  | courier: Courier | order: Str {
  peddler         | "Peddler"   | :peddler         | "Send the peddler"
  handbills       | "Handbills" | :handbills       | "Print the handbills"
  gazette         | "Gazette"   | :gazette         | "Run it in the gazette"
}

pub var carrier = Carrier.peddler
pub var tale = Tale.plain

pub fn choose_carrier(other: Carrier) { @carrier = other }

pub fn choose_tale(other: Tale) { @tale = other }

var prefers_her_route = false

pub fn choose_way(is_her_route: Bool) { @prefers_her_route = is_her_route }

// This is none unless the town is ahead on her route.
pub live peddler_on_route = state.journey.peddler_on_route(@town)

live medium: Medium = match @carrier {
  :peddler => if @prefers_her_route and @peddler_on_route is some(peddler) {
    peddler
  } else {
    :peddler(@town)
  }
  :handbills => :handbills
  :gazette => :gazette
}

pub live commission = Commission { medium: @medium, tale: @tale }

// The rumor that's being composed, which the map and the chart show in outline.
pub live draft: Rumor? = if @tab == :spread and @here is some(from) {
  @commission.rumor(from, state.journey.hour())
} else {
  none
}

task start_afresh_in_each_place {
  restart on @here

  if state.verdict_shown is none { @chosen_tab = none }
  if @here == @chosen_town { @chosen_town = none }
}

task start_afresh_in_each_game {
  restart on state.seed

  (@chosen_town, @chosen_tab, @carrier, @tale) = (none, none, :peddler, :plain)
  (@prefers_her_route, @chosen_price, @chosen_wagons) = (false, none, none)
}
