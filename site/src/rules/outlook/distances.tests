import ../game { Game }

test "from the road, the way back is through the town ahead" {
  climbing = Game { seed: 1, moves: [:walk(:aix), :walk(:gap)] }.latest()
  expect stages_to(climbing, :gap) == 2 and stages_to(climbing, :aix) == 5
}
