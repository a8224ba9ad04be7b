// The rumors that money can buy, and the ones that start by themselves.
import json { Json }
import ./crowd { Mood, Showing }
import ./roads { Hop }
import ./rumor { Courier, Rumor, Tale, hours_per_day }
import ./talk
import ./towns { Town }

pub const peddler_fee_per_stage = 25
pub const handbill_reach = 6

// This is more stages than lie between any two towns.
const whole_kingdom = 99

// What's hired to spread a rumor, and where it's sent. `Commission.rumor` gives it its Courier.
// A peddler who goes along her route takes his own copy of the stops that come before his town.
pub type Medium =
  | peddler(bound_for: Town)
  | peddler_on_route(via: List<Town>, bound_for: Town)
  | handbills
  | gazette

pub data Commission { medium: Medium, tale: Tale }
pub Commission is Json

pub fn Medium.needs_printer(self) -> Bool { self is :handbills | :gazette }

fn way_via(from: Town, via: [Town], bound_for: Town) -> List<Hop> {
  roads.route_through([from] + via + [bound_for])
}

pub fn Medium.cost(self, from: Town) -> Int {
  match self {
    :peddler(bound_for) => peddler_fee_per_stage * max(1, roads.distance(from, bound_for))
    :peddler_on_route(via, bound_for) => {
      peddler_fee_per_stage * max(1, way_via(from, via, bound_for).sum(hop => hop.stages()))
    }
    :handbills => 350
    :gazette => 600
  }
}

pub fn Commission.rumor(self, from: Town, hour: Int) -> Rumor {
  match @medium {
    :peddler(bound_for) => Rumor(:peddler, @tale, from, hour, roads.route(from, bound_for))
    :peddler_on_route(via, bound_for) =>
      Rumor(:peddler, @tale, from, hour, way_via(from, via, bound_for))
    :handbills => Rumor(:handbills, @tale, from, hour, roads.fan_out(from, handbill_reach))
    :gazette => Rumor(:gazette, @tale, from, hour, roads.fan_out(from, whole_kingdom))
  }
}

// The crew came ashore before she did, so Marseille is at its most excited on the first morning.
pub fn sailors_gossip() -> Rumor {
  landed = -talk.days_building * hours_per_day
  Rumor(:sailors, :plain, :marseille, landed, roads.fan_out(:marseille, 1))
}

// A smaller crowd than this makes no news.
pub const newsworthy_crowd = 300

// Who spreads the word after a showing, and for how many stages.
pub table witnesses(mood: Mood) -> (Courier, Int)? {
  :delighted => (:admirers, 3)
  :doubtful  => none
  :angry     => (:grumblers, 6)
  :rioting   => (:rioters, 10)
}

pub fn word_of_mouth(showing: Showing, hour: Int) -> Rumor? {
  if showing.crowd < newsworthy_crowd { return none }
  (courier, reach) = try witnesses(showing.mood)
  Rumor(courier, :plain, showing.town, hour, roads.fan_out(showing.town, reach))
}
