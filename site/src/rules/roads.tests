expect between(:aix, :marseille)?.stages == 1
expect between(:marseille, :paris) is none
expect between(:lyon, :lyon) is none
expect leaving(:gap).map(((town, _)) => town) == [:aix, :grenoble]
expect distance(:marseille, :lyon) == 9
expect distance(:marseille, :paris) == 18  // The shortest way is over the mountains, by Le Puy.
expect route(:aix, :lyon).map(hop => hop.to) == [:avignon, :valence, :lyon]
expect fan_out(:marseille, 2).map(hop => hop.to) == [:aix, :toulon, :arles]

test "a route is an unbroken chain of roads, as long as the distance" (from: Town, to: Town) {
  var at = from, stages = 0
  for hop in route(from, to) {
    expect hop.from == at
    stages += (between(hop.from, hop.to) else panic("there's no such road")).stages
    at = hop.to
  }

  expect at == to and stages == distance(from, to)
}

test "no road is a shortcut on a shortest route" (from: Town) {
  for road in all {
    expect (distance(from, road.south) - distance(from, road.north)).abs() <= road.stages
  }
}
