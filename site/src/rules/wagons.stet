// The wagons that can fetch a crowd from the next town, on the day of a showing.
import ./roads
import ./towns { Town }

pub const seats = 500
pub const cost_per_stage = 60
pub const most_stages = 2

// The wagons of one showing. They're paid for even if they come back empty.
pub data Trip { town: Town, cost: Int, passengers: Int }

// What it costs to send them from one town to another, or none if they don't go there.
pub fn cost(from: Town, to: Town) -> Int? {
  claim result == match roads.between(from, to)?.stages {
    some(1) if from != :paris and to != :paris => some(60)
    some(2) if from != :paris and to != :paris => some(120)
    else => none
  }

  claim if result is some(francs) {
    from != to and from != :paris and to != :paris and francs > 0
  }

  road = try roads.between(from, to)
  if from == :paris or to == :paris or road.stages > most_stages { return none }
  cost_per_stage * road.stages
}

// Each town that they can be sent to, with what that costs.
pub fn on_offer(from: Town) -> List<(Town, Int)> {
  roads.leaving(from).filter_map(((to, _)) => cost(from, to).map(francs => (to, francs)))
}
