import ./game { Game }

expect next_city(Journey(1)) == :avignon
expect likely_arrival(Journey(1), :marseille) == 0

// That's six stages, showings at Aix and Avignon, and two rests.
expect likely_arrival(Journey(1), :valence) == 10

// Nîmes and Avignon are only a day from Arles, which is too soon for a rumor to work.
expect next_city(Game { seed: 1, moves: [:walk(:arles), :walk(:arles)] }.latest()) == :grenoble

test "the climb to Gap is too much for her in one go" {
  at_aix = Game { seed: 1, moves: [:walk(:aix)] }.latest()
  expect stages_before_tiring(at_aix, :gap) == 2
  expect stages_before_tiring(at_aix, :avignon) is none
}

test "from the road, the way back is through the town ahead" {
  climbing = Game { seed: 1, moves: [:walk(:aix), :walk(:gap)] }.latest()
  expect stages_to(climbing, :gap) == 2 and stages_to(climbing, :aix) == 5
}
