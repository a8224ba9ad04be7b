import json

fn after(moves: [Move]) -> Game {
  var game = Game { seed: 1 }
  for move in moves { game.play(move) }
  game
}

test "a walk goes on until she arrives" {
  journey = after([:walk(:arles)]).latest()
  expect journey.day == 2 and journey.town() == :arles
}

test "a walk stops where she tires" {
  expect after([:walk(:aix), :walk(:gap)]).latest().giraffe.place == :on_road(:aix, :gap, 2)
}

test "an earlier day includes what was bought on it" {
  game = after([:show(8), :buy_coat, :walk(:aix), :buy_hay(1)])
  expect [0, 1, 2].map(day => game.on_day(day).purse) == [0, 560, 542]
}

test "only today's purchases can be taken back" {
  var game = after([:show(8), :buy_coat])
  game.take_back()
  game.take_back()
  expect game.moves == [:show(8)]
}

test "a refused move isn't saved, and has no effect if someone writes it in" {
  expect after([:walk(:paris)]).moves.is_empty()
  expect Game { seed: 1, moves: [:walk(:paris), :buy_coat] }.latest() == Journey(1)
  expect Game { seed: 1, moves: [:show(8), :walk(:paris), :buy_coat] }.on_day(1).purse == 560
}

test "a save from before there were wagons plays out as it did then" {
  save = [
    `{"seed":10,"moves":[{"show":8},{"hire":{"medium":"gazette","tale":"tall"}},{"walk":"arles"},`,
    `{"walk":"arles"},{"show":9},{"buy_hay":5},{"rest":"field"},`,
    `{"hire":{"medium":{"peddler_on_route":[[],"marseille"]},"tale":"monstrous"}},`,
    `{"walk":"nimes"},{"show":10},{"hire":{"medium":{"peddler":"avignon"},"tale":"monstrous"}},`,
    `{"buy_hay":5},{"rest":"field"},{"show":3},{"rest":"field"},{"rest":"field"},`,
    `{"walk":"avignon"},{"show":11}],"itinerary":{"stops":[{"town":"lyon","waiting":2,"showings":1}]}}`,
  ].join("")

  game = json.decode<Game>(save)
  journey = game.latest()
  showings = journey.journal.filter_map(entry => entry.showing)
  expect json.encode(game) == save and journey.journal.size == game.moves.size
  expect showings.map(showing => (showing.crowd, showing.mood.name, showing.profit())) == [
    (1750, "delighted", 700),
    (455, "doubtful", 204),
    (1235, "angry", 525),
    (588, "rioting", 53),
    (137, "rioting", 45),
  ]
  expect (journey.day, journey.purse, journey.astonishment()) == (13, 712, 72)
}
