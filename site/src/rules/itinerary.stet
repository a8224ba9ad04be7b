// The stops that the player has planned, how they keep up with her, and her route through them.
import json { Json }
import ./giraffe { Place }
import ./roads { Hop }
import ./towns { Town }

pub const most_waiting = 7
pub const most_showings = 3

pub type Waiting = Int where 0 <= it <= most_waiting
pub type Showings = Int where 0 <= it <= most_showings

// She waits in a field for some days, and is then shown.
pub data Stop { town: Town, waiting: Waiting = 0, showings: Showings = 1 }

pub type Itinerary { pub readonly stops: List<Stop> }
  // Any town but Paris can be a stop, once.
  claim every stop in @stops { stop.town != :paris }
  // allow(slow-guard): with only 24 towns, a longer list soon repeats one, which ends the test.
  claim every later in 0..@stops.size {
    every earlier in 0..later { @stops[earlier].town != @stops[later].town }
  }

pub Itinerary is Json

pub fn Itinerary.new() -> Itinerary { Itinerary { stops: [] } }

// What a player can do to the stops. A stop that's moved before none goes last.
pub type Revision =
  | add(Town)
  | set_stay(Stop)
  | move(town: Town, before: Town?)
  | remove(Town)
  | clear

pub fn Itinerary.position(self, town: Town) -> Size? {
  @stops.find_where(stop => stop.town == town)
}

pub fn Itinerary.can_add(self, town: Town) -> Bool { town != :paris and @position(town) is none }

// Does nothing if the town can't be added, or isn't a stop.
pub fn Itinerary.revise(edit self, revision: Revision) {
  match revision {
    :add(town) => if @can_add(town) { @stops.push(Stop { town }) }
    :set_stay(stop) => if @position(stop.town) is some(at) { @stops[at] = stop }
    :move(town, before) => if before != town and @position(town) is some(at) {
      stop = @stops.remove(at)
      @stops.insert(@stops.find_where(other => other.town == before) else @stops.size, stop)
    }
    :remove(town) => if @position(town) is some(at) { _ = @stops.remove(at) }
    :clear => @stops.clear()
  }
}

// The first stop, if she's in it. A later one that she's passing through doesn't count.
pub fn Itinerary.current(self, place: Place) -> Stop? {
  first = try @stops.first()
  if place == :in_town(first.town) { first } else { none }
}

pub fn Itinerary.count_rest(edit self, place: Place) {
  if @current(place) is some(stop) and stop.waiting > 0 { @stops[0].waiting = stop.waiting - 1 }
}

pub fn Itinerary.count_showing(edit self, place: Place) {
  if @current(place) is some(stop) and stop.showings > 0 { @stops[0].showings = stop.showings - 1 }
}

pub fn Itinerary.walk_out_of(edit self, place: Place) {
  if @current(place) is not none { _ = @stops.remove(0) }
}

// One road of a route. It has a `stop` if that's what she comes to the end of it for.
pub data Visit { hop: Hop, stop: Stop? = none }

// Her way through the stops, by the shortest route between each and the next, and on to a town.
pub fn Itinerary.route(self, place: Place, end: Town) -> List<Visit> {
  var visits = List<Visit>()
  var at = match place {
    :in_town(here) => here
    :on_road(from, to, _) => {
      visits.push(Visit { hop: Hop { from, to } })
      to
    }
  }

  for stop in @stops {
    for hop in roads.route(at, stop.town) { visits.push(Visit { hop }) }
    if edit visits.last() is some(last) { last.stop = stop }
    at = stop.town
  }

  for hop in roads.route(at, end) { visits.push(Visit { hop }) }
  visits
}
