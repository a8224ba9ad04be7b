test "a peddler tells each town on his way, half a day for each stage" {
  rumor = Rumor(:peddler, :plain, :marseille, 24, roads.route(:marseille, :grenoble))
  expect rumor.arrival(:marseille) == 24
  expect rumor.arrival(:aix) == 36
  expect rumor.arrival(:gap) == 72
  expect rumor.arrival(:grenoble) == 96
  expect rumor.arrival(:toulon) is none
}

test "a town knows nothing until the hour that the courier comes" {
  rumor = Rumor(:handbills, :tall, :lyon, 0, roads.fan_out(:lyon, 5))
  expect rumor.age_in(:dijon, 39) is none
  expect rumor.age_in(:dijon, 40) == 0
  expect rumor.age_in(:dijon, 50) == 10
}

test "news can't cross open country, or start from a town that hasn't heard it" {
  route = [Hop { from: :aix, to: :lyon }, Hop { from: :lyon, to: :chalon }]
  expect Rumor(:gazette, :plain, :aix, 0, route).legs.is_empty()
}

test "news takes the shortest road" (courier: Courier, origin: Town, town: Town) {
  rumor = Rumor(courier, :plain, origin, 0, roads.fan_out(origin, 99))
  expect rumor.arrival(town) == roads.distance(origin, town) * courier.pace
}

test "a peddler who doubles back walks every stage, and a town hears when he first comes" {
  way = roads.route_through([:marseille, :gap, :marseille, :arles])
  rumor = Rumor(:peddler, :plain, :marseille, 0, way)
  expect rumor.legs.map(leg => leg.arrives) == [12, 48, 84, 96, 120]
  expect [Town.marseille, :aix, :gap, :arles].map(town => rumor.arrival(town) else -1)
    == [0, 12, 48, 120]
}
