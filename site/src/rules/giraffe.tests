test "she walks a stage a day, and eats a bale" {
  var giraffe = Giraffe()
  giraffe.walk(:arles, false)
  expect giraffe == Giraffe { place: :on_road(:marseille, :arles, 1), fatigue: 2, hay: 2, coat: 0 }
  expect giraffe.road_to(:marseille) is none
  giraffe.walk(:arles, false)
  expect giraffe == Giraffe { place: :in_town(:arles), fatigue: 4, hay: 1, coat: 0 }
}

test "hills, hunger and rain each add to her fatigue" {
  var giraffe = Giraffe { place: :in_town(:aix), fatigue: 1, hay: 0, coat: 0 }
  giraffe.walk(:gap, true)
  expect giraffe.fatigue == 1 + 3 + 2 + 2 and giraffe.is_tired()
}

test "a coat keeps the rain off, and only wears out in the rain" {
  var giraffe = Giraffe()
  giraffe.put_on_new_coat()
  giraffe.walk(:arles, true)
  giraffe.walk(:arles, false)
  expect (giraffe.fatigue, giraffe.coat) == (4, 3)
}

fn after_a_wet_night(lodging: Lodging) -> Int {
  var giraffe = Giraffe { ..Giraffe(), fatigue: 12 }
  giraffe.rest(lodging, true)
  giraffe.fatigue
}

expect Lodging.all.map(after_a_wet_night) == [10, 5, 0]
