expect [0, 11, 12, 41, 42, last_day].map(date)
  == ["20 May", "31 May", "1 June", "30 June", "1 July", "15 July"]

expect [72, 73, 103, 104].map(date) == ["31 July", "1 August", "31 August", "1 September"]

expect [133, 134, 225, 226, 285].map(date)
  == ["30 September", "1 October", "31 December", "1 January 1828", "29 February 1828"]

expect [0, 56, 57, 60].map(days_late) == [none, none, 1, 4]

expect Almanac(1) == Almanac(1) and Almanac(1) != Almanac(2)

test "every journey begins in fine weather, among sober people" (seed: Int) {
  almanac = Almanac(seed)
  expect not [0, 1, 2].any(day => almanac.is_raining(day))
  expect almanac.temper(:marseille) == :sober and almanac.temper(:paris) == :sober
}

// A save holds only its seed. These figures were worked out apart from this program.
test "a seed keeps its weather from one version to the next" {
  expect Almanac(1827).rainy_days == [12, 13, 19, 20, 22, 39, 40, 41, 45, 49, 56]
  expect List.filled_by(1000, seed => Int(Almanac(seed).rainy_days.size)).sum() == 14_753
}
