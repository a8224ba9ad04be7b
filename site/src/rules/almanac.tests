expect [0, 11, 12, 41, 42, last_day].map(date)
  == ["20 May", "31 May", "1 June", "30 June", "1 July", "15 July"]

expect [72, 73, 103, 104].map(date) == ["31 July", "1 August", "31 August", "1 September"]
expect Almanac(1) == Almanac(1) and Almanac(1) != Almanac(2)

test "every journey begins in fine weather, among sober people" (seed: Int) {
  almanac = Almanac(seed)
  expect not [0, 1, 2].any(day => almanac.is_raining(day))
  expect almanac.temper(:marseille) == :sober
}
