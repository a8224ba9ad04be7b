import ../testing/journeys { planned, rested_in_fontainebleau, stops_at }
import ./game { Game }
import ./journey { Move }
import ./publicity { Commission }

fn revised(revisions: [Revision]) -> Itinerary {
  var itinerary = Itinerary()
  for revision in revisions { itinerary.revise(revision) }
  itinerary
}

fn towns_after(revisions: [Revision]) -> List<Town> {
  revised([Revision.add(:aix), :add(:gap), :add(:lyon)] + revisions).stops.map(stop => stop.town)
}

test towns_after {
  [:add(:dijon)]                      => [:aix, :gap, :lyon, :dijon]
  [:add(:paris), :add(:gap)]          => [:aix, :gap, :lyon]
  [:move(:lyon, :aix)]                => [:lyon, :aix, :gap]
  [:move(:aix, :lyon)]                => [:gap, :aix, :lyon]
  [:move(:aix, none)]                 => [:gap, :lyon, :aix]
  [:move(:gap, :gap)]                 => [:aix, :gap, :lyon]
  [:remove(:gap), :remove(:dijon)]    => [:aix, :lyon]
  [:set_stay(Stop { town: :troyes })] => [:aix, :gap, :lyon]
  [:clear, :add(:gap)]                => [:gap]
}

expect revised([:add(:aix)]).stops == [Stop { town: :aix, waiting: 0, showings: 1 }]

fn stays_after(moves: [Move]) -> List<(Town, Int, Int)> {
  stops = [Stop { town: :aix, waiting: 2, showings: 2 }, Stop { town: :marseille, waiting: 1 }]
  game = planned(stops, [Move.show(8)] + moves)
  game.latest().itinerary.stops.map(stop => (stop.town, Int(stop.waiting), Int(stop.showings)))
}

test stays_after {
  [:rest(:field)]                            => [(:aix, 2, 2), (:marseille, 1, 1)]
  [:walk(:arles), :show(8)]                  => [(:aix, 2, 2), (:marseille, 1, 1)]
  [:walk(:aix), :buy_coat, :walk(:lyon)]     => [(:aix, 2, 2), (:marseille, 1, 1)]
  [:walk(:aix), :rest(:stable)]              => [(:aix, 1, 2), (:marseille, 1, 1)]
  [:walk(:aix), :show(8)]                    => [(:aix, 2, 1), (:marseille, 1, 1)]
  [:walk(:aix), :walk(:gap)]                 => [(:marseille, 1, 1)]
  [:walk(:aix), :walk(:marseille), :show(8)] => [(:marseille, 1, 0)]
}

test "a stop whose days are used up stays until she walks out" {
  days = List.filled(3, Move.rest(:field)) + List.filled(3, Move.show(8))
  expect stays_after([Move.walk(:aix)] + days) == [(:aix, 0, 0), (:marseille, 1, 1)]
}

test "the stops are dropped on the first stage of a road into Paris, and none can be added" {
  var game = planned([], rested_in_fontainebleau())
  game.plan(:add(:orleans))
  var journey = game.latest()
  expect journey.itinerary.stops.size == 1
  journey.play(:walk(:paris))
  expect journey.town() is none and journey.itinerary.stops.is_empty()

  // Not even a save that was edited by hand has any.
  game.moves.push(:walk(:paris))
  expect game.latest() == journey
  game.plan(:add(:troyes))
  expect game.latest() == journey
}

expect planned(stops_at([:aix]), List.filled(56, Move.rest(:field))).itinerary == Itinerary()

test "planning changes nothing else, and a purchase is taken back without it" (
  revisions: List<Revision>,
) {
  peddler = Move.hire(Commission { medium: :peddler(:gap), tale: :tall })
  var game = planned([], [:show(8), peddler])
  before = game.latest()
  for revision in revisions { game.plan(revision) }
  var after = game.latest()
  after.plan(Itinerary())
  expect after == before
  game.take_back()
  expect game.moves == [:show(8)] and game.latest().itinerary == revised(revisions)
}

test "the stops are saved with the game, and an old save has none" {
  game = planned([Stop { town: :aix, waiting: 7, showings: 0 }], [:show(8)])
  expect json.decode<Game>(json.encode(game)) == game
  expect json.decode<Game>(`{"seed":1827,"moves":[{"show":8}]}`) == planned([], [:show(8)])
}

test "a save with a stop that can't be planned can't be read" {
  (stops, is_sound) = each(
    (`{"town":"aix","waiting":7,"showings":3}`, true),
    (`{"town":"aix","waiting":8}`, false),
    (`{"town":"aix","showings":4}`, false),
    (`{"town":"aix"},{"town":"aix"}`, false),
    (`{"town":"paris"}`, false),
  )

  save = `{"seed":1,"itinerary":{"stops":[` + stops + `]}}`
  expect (json.try_decode<Game>(save) is not none) == is_sound
}

fn towns_on_route(stops: [Town], moves: [Move]) -> List<Town> {
  route = planned(stops_at(stops), moves).latest().route()
  route[..5].map(visit => visit.hop.to)
}

test towns_on_route {
  [], []                   => [:arles, :nimes, :le_puy, :clermont, :moulins]
  [:gap, :avignon], []     => [:aix, :gap, :aix, :avignon, :nimes]
  [:marseille, :lyon], []  => [:aix, :avignon, :valence, :lyon, :roanne]
  [:lyon], [:walk(:arles)] => [:avignon, :valence, :lyon, :roanne, :moulins]
  [:toulon, :marseille], [:walk(:aix), :walk(:gap)] => [:gap, :aix, :toulon, :marseille, :arles]
}
