// The coaching roads, which carry both the giraffe and the news of her. They're measured in stages,
// and a stage is as far as she walks in a day.
import ./towns { Town }

pub type Stages = Int where 1 <= it <= 4

// A road runs both ways.
pub data Road { south: Town, north: Town, stages: Stages, is_steep: Bool }

// One road of a route, in the direction that it's traveled.
pub data Hop { from: Town, to: Town }

fn level(south: Town, north: Town, stages: Stages) -> Road {
  Road { south, north, stages, is_steep: false }
}

fn steep(south: Town, north: Town, stages: Stages) -> Road {
  Road { south, north, stages, is_steep: true }
}

pub const all: List<Road> = [
  level(:marseille, :aix, 1), level(:marseille, :arles, 2), level(:toulon, :marseille, 2),
  level(:toulon, :aix, 2), level(:aix, :avignon, 2), steep(:aix, :gap, 3),
  level(:arles, :nimes, 1), level(:arles, :avignon, 1), level(:nimes, :avignon, 1),
  steep(:nimes, :le_puy, 3), level(:avignon, :valence, 3), steep(:gap, :grenoble, 2),
  level(:valence, :lyon, 3), level(:valence, :grenoble, 2), steep(:valence, :saint_etienne, 2),
  level(:grenoble, :lyon, 3), level(:le_puy, :saint_etienne, 2), steep(:le_puy, :clermont, 3),
  level(:saint_etienne, :lyon, 2), steep(:lyon, :roanne, 2), level(:lyon, :chalon, 3),
  level(:clermont, :roanne, 2), level(:clermont, :moulins, 2), level(:roanne, :moulins, 2),
  level(:moulins, :nevers, 1), level(:chalon, :dijon, 2), steep(:chalon, :auxerre, 4),
  level(:nevers, :bourges, 2), level(:nevers, :auxerre, 3), level(:nevers, :fontainebleau, 4),
  level(:bourges, :orleans, 3), level(:dijon, :auxerre, 3), level(:dijon, :troyes, 4),
  level(:auxerre, :troyes, 2), level(:auxerre, :fontainebleau, 3),
  level(:orleans, :fontainebleau, 2), level(:orleans, :paris, 3), level(:troyes, :paris, 4),
  level(:fontainebleau, :paris, 2),
]

spec fn Road.joins(self, one: Town, other: Town) -> Bool {
  (@south, @north) == (one, other) or (@south, @north) == (other, one)
}

pub fn between(one: Town, other: Town) -> Road? {
  claim every road in all {
    if road.joins(one, other) { result == road }
  }

  claim if result is some(road) { all.has(road) and road.joins(one, other) }

  all.first_where(road => {
    (road.south == one and road.north == other) or (road.south == other and road.north == one)
  })
}

pub fn Hop.stages(self) -> Int {
  between(@from, @to)?.stages else panic("a route follows the roads")
}

// Each town that's one road away, with the road that leads there.
pub fn leaving(town: Town) -> List<(Town, Road)> {
  all
    .filter(road => road.south == town or road.north == town)
    .map(road => (if road.south == town { road.north } else { road.south }, road))
}

// This is the Floyd–Warshall algorithm.
fn shortest_distances() -> List<List<Int>> {
  count = Town.all.size
  var stages = List.filled(count, List.filled(count, all.sum(road => Int(road.stages))))
  for town in 0..count { stages[town][town] = 0 }
  for road in all {
    stages[Int(road.south)][Int(road.north)] = road.stages
    stages[Int(road.north)][Int(road.south)] = road.stages
  }

  for via in 0..count {
    for from in 0..count {
      for to in 0..count {
        stages[from][to] = min(stages[from][to], stages[from][via] + stages[via][to])
      }
    }
  }

  stages
}

const distances = shortest_distances()

// The number of stages on the shortest route.
pub fn distance(from: Town, to: Town) -> Int { distances[Int(from)][Int(to)] }

// The end of a shortest route, which is none if there's nowhere to go.
fn last_hop(origin: Town, to: Town) -> Hop? {
  (from, _) = try leaving(to).first_where(((neighbor, road)) => {
    distance(origin, neighbor) + road.stages == distance(origin, to)
  })

  Hop { from, to }
}

fn find_route(from: Town, to: Town) -> List<Hop> {
  hop = last_hop(from, to) else return []
  find_route(from, hop.from) + [hop]
}

const routes = Town.all.map(from => Town.all.map(to => find_route(from, to)))

// Whether these are an unbroken chain of roads between two towns, that doesn't pass through Paris.
fn leads(hops: [Hop], from: Town, to: Town) -> Bool {
  if hops.is_empty() { return from == to }
  if from == to or hops[0].from != from or hops[hops.size - 1].to != to { return false }
  for i in 1..hops.size {
    if hops[i].from != hops[i - 1].to or hops[i].from == :paris { return false }
  }

  hops.all(hop => between(hop.from, hop.to) is not none)
}

// The build tries every pair of towns, so a new road that made Paris a short cut would be noticed.
const every_route_leads =
  Town.all.all(from => Town.all.all(to => leads(routes[Int(from)][Int(to)], from, to)))

pub fn route(from: Town, to: Town) -> List<Hop> {
  claim result.is_empty() == (from == to)
  claim result.is_empty() or (result[0].from == from and result[result.size - 1].to == to)
  claim every hop in result { between(hop.from, hop.to) is not none }
  claim every i in 1..result.size {
    result[i].from == result[i - 1].to and result[i].from != :paris
  }

  prove every_route_leads
  prove leads(routes[Int(from)][Int(to)], from, to)
  routes[Int(from)][Int(to)]
}

// The shortest route between each of these towns and the next. It may double back.
pub fn route_through(towns: [Town]) -> List<Hop> {
  var hops = List<Hop>()
  for i in 1..towns.size { hops.extend(route(towns[i - 1], towns[i])) }
  hops
}

// The shortest routes to every town within `reach` stages, with the nearest towns first.
pub fn fan_out(origin: Town, reach: Int) -> List<Hop> {
  Town.all
    .filter(town => distance(origin, town) <= reach)
    .sorted_by(town => distance(origin, town))
    .filter_map(town => last_hop(origin, town))
}
