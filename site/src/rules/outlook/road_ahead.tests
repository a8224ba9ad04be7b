import ../game { Game }

test "the climb to Gap is too much for her in one go" {
  at_aix = Game { seed: 1, moves: [:walk(:aix)] }.latest()
  expect stages_before_tiring(at_aix, :gap) == 2
  expect stages_before_tiring(at_aix, :avignon) is none
}
