// The stops that the player has planned, how they keep up with her, and her route through them.
import json { Json }
import ./giraffe { Giraffe, Place }
import ./roads { Hop }
import ./towns { Town }

pub const most_waiting = 7
pub const most_showings = 3

pub type Waiting = Int where 0 <= it <= most_waiting
pub type Showings = Int where 0 <= it <= most_showings

// She waits in a field for some days, and is then shown.
pub data Stop { town: Town, waiting: Waiting = 0, showings: Showings = 1 }

pub type Itinerary { pub readonly stops: List<Stop> }
  // Any town but Paris can be a stop, once.
  claim every stop in @stops { stop.town != :paris }
  // allow(slow-guard): with only 24 towns, a longer list soon repeats one, which ends the test.
  claim every later in 0..@stops.size {
    every earlier in 0..later { @stops[earlier].town != @stops[later].town }
  }

pub Itinerary is Json

pub fn Itinerary.new() -> Itinerary { Itinerary { stops: [] } }

// What a player can do to the stops. A stop that's moved before none goes last.
pub type Revision =
  | add(Town)
  | set_stay(Stop)
  | move(town: Town, before: Town?)
  | remove(Town)
  | clear

pub fn Itinerary.position(self, town: Town) -> Size? {
  @stops.find_where(stop => stop.town == town)
}

pub fn Itinerary.can_add(self, town: Town) -> Bool { town != :paris and @position(town) is none }

// Does nothing if the town can't be added, or isn't a stop.
pub fn Itinerary.revise(edit self, revision: Revision) {
  match revision {
    :add(town) => if @can_add(town) { @stops.push(Stop { town }) }
    :set_stay(stop) => if @position(stop.town) is some(at) { @stops[at] = stop }
    :move(town, before) => if before != town and @position(town) is some(at) {
      stop = @stops.remove(at)
      @stops.insert(@stops.find_where(other => other.town == before) else @stops.size, stop)
    }
    :remove(town) => if @position(town) is some(at) { _ = @stops.remove(at) }
    :clear => @stops.clear()
  }
}

// The first stop, if she's in it. A later one that she's passing through doesn't count.
pub fn Itinerary.current(self, place: Place) -> Stop? {
  first = try @stops.first()
  if place == :in_town(first.town) { first } else { none }
}

pub fn Itinerary.count_rest(edit self, place: Place) {
  if @current(place) is some(stop) and stop.waiting > 0 { @stops[0].waiting = stop.waiting - 1 }
}

pub fn Itinerary.count_showing(edit self, place: Place) {
  if @current(place) is some(stop) and stop.showings > 0 { @stops[0].showings = stop.showings - 1 }
}

pub fn Itinerary.walk_out_of(edit self, place: Place) {
  if @current(place) is not none { _ = @stops.remove(0) }
}

// One road of a route. It has a `stop` if that's what she comes to the end of it for.
pub data Visit { hop: Hop, stop: Stop? = none }

// An unbroken chain of roads from where she is, which begins with any road that she's on.
pub spec fn runs(visits: [Visit], place: Place, end: Town) -> Bool {
  is_joined = every i in 1..visits.size { visits[i].hop.from == visits[i - 1].hop.to }
  has_roads = every visit in visits { roads.between(visit.hop.from, visit.hop.to) is not none }
  begins = match place {
    :in_town(here) => if visits.is_empty() { here == end } else { visits[0].hop.from == here }
    :on_road(from, to, _) => not visits.is_empty() and visits[0].hop == Hop { from, to }
  }

  is_joined
    and has_roads
    and begins
    and (visits.is_empty() or visits[visits.size - 1].hop.to == end)
}

spec fn avoids_paris(visits: [Visit]) -> Bool {
  every i in 1..visits.size { visits[i].hop.from != :paris }
}

pub spec fn stops_of(visits: [Visit]) -> [Stop] { visits.filter_map(visit => visit.stop) }

pub spec fn stops_in_their_towns(visits: [Visit]) -> Bool {
  every visit in visits { visit.stop is not some(stop) or stop.town == visit.hop.to }
}

// Her way through the stops, by the shortest route between each and the next, and on to a town.
pub fn Itinerary.route(self, animal: Giraffe, end: Town) -> List<Visit> {
  claim runs(result, animal.place, end)

  // It comes to every stop in order, apart from a first one that she's in already.
  spec reached = if @current(animal.place) is none { 0 } else { 1 }
  claim stops_of(result) == @stops[reached..] and stops_in_their_towns(result)

  // It doesn't pass through Paris, unless she's there or bound there and is asked to go on.
  spec is_free = animal.place is not :in_town(:paris) | :on_road(_, :paris, _)
  claim if is_free or (@stops.is_empty() and end == :paris) { avoids_paris(result) }

  var visits = List<Visit>()
  var at = match animal.place {
    :in_town(here) => here
    :on_road(from, to, _) => {
      visits.push(Visit { hop: Hop { from, to } })
      to
    }
  }

  spec start = at
  for i, stop in @stops {
    invariant runs(visits, animal.place, at) and stops_in_their_towns(visits)
    invariant at == if i == 0 { start } else { @stops[i - 1].town }
    invariant stops_of(visits) == @stops[min(reached, i)..i]
    invariant if i == 0 {
      visits.size <= 1 and every visit in visits { visit.stop is none }
    }

    invariant if i == 0 { visits.is_empty() == (animal.place is :in_town(_)) }
    invariant if is_free { avoids_paris(visits) }

    go_on(edit visits, at, stop.town)
    mark_stop(edit visits, stop)
    at = stop.town
  }

  go_on(edit visits, at, end)
  visits
}

fn go_on(edit visits: List<Visit>, from: Town, to: Town) {
  claim every place: Place {
    if runs(old visits, place, from) { runs(visits, place, to) }
  }

  claim stops_of(visits) == stops_of(old visits)
  claim if stops_in_their_towns(old visits) { stops_in_their_towns(visits) }
  claim if avoids_paris(old visits) and from != :paris { avoids_paris(visits) }
  claim if from == to {
    visits == old visits
  } else {
    not visits.is_empty() and visits[visits.size - 1].stop is none
  }

  visits.append(roads.route(from, to).map(hop => Visit { hop }))
}

// There's no visit to mark if she's in the stop already.
fn mark_stop(edit visits: List<Visit>, stop: Stop) {
  if visits.pop() is some(last) { visits.push(Visit { ..last, stop }) }
}
