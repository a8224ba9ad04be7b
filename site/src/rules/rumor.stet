// How news travels. It reaches a town only along a road, and after its courier's travel time.
import json { Json }
import ./roads { Hop }
import ./towns { Town }

pub const hours_per_day = 24

// Who carries the news. `pace` is the hours that they take over a stage, and `loudness` is the
// excitement that they raise at best. The last four are nobody's employees.
pub table Courier | label: Str          | pace: Int | loudness: Int {
  peddler         | "Your peddler"      | 12        | 20
  handbills       | "Your handbills"    | 8         | 28
  gazette         | "The gazette"       | 4         | 36
  sailors         | "The ship's crew"   | 48        | 50
  admirers        | "Admirers"          | 14        | 8
  grumblers       | "Angry letters"     | 6         | -25
  rioters         | "Reports of a riot" | 4         | -45
}

// What the courier says. `pull` is a percentage of the courier's loudness, `letdown` is the anger
// that the real animal can cause, and `spoils` is what the tale takes from Paris's astonishment.
pub table Tale | label: Str        | pull: Int | letdown: Int | spoils: Int {
  plain        | "The truth"       | 100       | 0            | 2
  tall         | "A tall tale"     | 160       | 42           | 10
  monstrous    | "A monstrous lie" | 230       | 84           | 22
}

pub Tale is Json

// One road of a rumor's travels. Its times are hours since the first morning of the journey.
pub data Leg { from: Town, to: Town, departs: Int, arrives: Int }

spec fn takes_travel_time(leg: Leg, courier: Courier) -> Bool {
  roads.between(leg.from, leg.to) is some(road)
    and leg.arrives == leg.departs + road.stages * courier.pace
}

// No stage covers more than this much of the map from south to north.
const longest_stage = 56

pub type Rumor {
  pub readonly courier: Courier,
  pub readonly tale: Tale,
  pub readonly origin: Town,
  pub readonly sent: Int,
  pub readonly legs: List<Leg>,
}
  // Each leg follows a road, and takes the courier's time for it.
  claim every leg in @legs { takes_travel_time(leg, @courier) }
  // News leaves a town only when it has got there.
  claim every leg in @legs {
    (leg.from == @origin and leg.departs == @sent)
      or any earlier in @legs { earlier.to == leg.from and earlier.arrives == leg.departs }
  }
  // Whatever the roads and couriers are, no town hears a rumor before it's told, and none crosses
  // the map faster than the mail's four hours a stage.
  claim every leg in @legs {
    leg.arrives > @sent
      and 4 * (leg.to.y - @origin.y).abs() <= longest_stage * (leg.arrives - @sent)
  }

// The route is only a proposal, and a hop that the courier couldn't make is left out.
pub fn Rumor.new(courier: Courier, tale: Tale, origin: Town, sent: Int, route: [Hop]) -> Rumor {
  claim result.courier == courier and result.tale == tale
  claim result.origin == origin and result.sent == sent

  var rumor = Rumor { courier, tale, origin, sent, legs: [] }
  for hop in route { rumor.carry(hop) }
  rumor
}

fn Rumor.carry(edit self, hop: Hop) {
  road = roads.between(hop.from, hop.to) else return

  // A courier who has doubled back goes on from his latest visit, and not from his first.
  latest = @legs.last_where(leg => leg.to == hop.from)?.arrives
  departs = latest else @arrival(hop.from) else return
  arrives = departs + road.stages * @courier.pace
  @legs.push(Leg { from: hop.from, to: hop.to, departs, arrives })
}

// The hour at which a town first hears this, or none if it never will.
pub fn Rumor.arrival(self, town: Town) -> Int? {
  claim (result is none) == (town != @origin and every leg in @legs { leg.to != town })
  claim if result is some(hour) {
    (town == @origin and hour == @sent)
      or any leg in @legs { leg.to == town and leg.arrives == hour }
  }

  if town == @origin { return @sent }
  @legs.first_where(leg => leg.to == town)?.arrives
}

// How many hours a town has known this, or none if it hasn't heard.
pub fn Rumor.age_in(self, town: Town, hour: Int) -> Int? {
  claim (result is none) == (@arrival(town) is not some(heard) or hour < heard)

  age = hour - try @arrival(town)
  if age >= 0 { age } else { none }
}
