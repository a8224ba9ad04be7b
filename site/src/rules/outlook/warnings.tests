import ../../testing/journeys { planned, rested_in_fontainebleau }
import ../itinerary { Revision, Stop }
import ../publicity { Commission }
import ../towns { Town }

test "a showing in the first stop isn't counted twice in its warning about Paris" {
  var game = planned([], rested_in_fontainebleau())
  for revision in [
    Revision.add(:fontainebleau),
    :set_stay(Stop { town: :fontainebleau, waiting: 4 }),
  ] {
    game.plan(revision)
  }

  game.play(:hire(Commission { medium: :peddler(:fontainebleau), tale: :plain }))
  for _ in 0..4 { game.play(:rest(:field)) }
  journey = game.latest()
  game.play(:show(10))
  news = game.latest().rumors[journey.rumors.size]
  expect dates.timetable(game.latest()).map(arrival => (arrival.town, arrival.day))
    == dates.timetable(journey).map(arrival => (Town.paris, arrival.day))
  expect loss_to_showing(journey, 10) == talk.spoiled_by(news, likely_arrival(journey, :paris) * 24)
}
