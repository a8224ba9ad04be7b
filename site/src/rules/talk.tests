import ./roads

// It reaches Valence after three stages.
fn from_avignon(courier: Courier, tale: Tale, sent: Int = 0) -> Rumor {
  Rumor(courier, tale, :avignon, sent, roads.route(:avignon, :valence))
}

test "excitement builds for four days after the news comes, and fades over eight" {
  rumors = [from_avignon(:handbills, :plain)]
  by_day = List.filled_by(15, day => Int(in_town(rumors, :valence, day * 24).excitement))
  expect by_day == [0, 0, 7, 14, 21, 28, 24, 21, 17, 14, 10, 7, 3, 0, 0]
}

test "different couriers add up, but two of a kind don't" {
  handbills = from_avignon(:handbills, :plain)
  peddler = from_avignon(:peddler, :plain, sent: -12)
  expect in_town([handbills, handbills], :valence, 120).excitement == 28
  expect in_town([handbills, peddler], :valence, 120).excitement == 48
}

test "angry letters take away from the excitement" {
  rumors = [from_avignon(:handbills, :monstrous), from_avignon(:grumblers, :plain, sent: 6)]
  expect in_town(rumors, :valence, 120)
    == Talk { excitement: 39, distrust: 25, expects: :monstrous }
}

test "a town expects the tallest tale, from when it hears it until it has forgotten it" {
  rumors = [from_avignon(:handbills, :monstrous, sent: 24), from_avignon(:gazette, :tall)]
  expect in_town(rumors, :valence, 47).expects == :tall
  expect in_town(rumors, :valence, 50).expects == :monstrous
  expect in_town(rumors, :valence, 14 * 24).expects == :plain
}

type Hour = Int where 0 <= it <= 400

test "news on the road changes nothing, even in a town that's already talking" (
  courier: Courier,
  tale: Tale,
  hour: Hour,
) {
  known = from_avignon(:peddler, :plain)
  almost_there = from_avignon(courier, tale, sent: hour + 1 - 3 * courier.pace)
  expect in_town([known, almost_there], :valence, hour) == in_town([known], :valence, hour)
}

test "a taller tale makes more excitement" {
  peaks =
    Tale.all.map(tale => Int(in_town([from_avignon(:handbills, tale)], :valence, 120).excitement))
  expect peaks == [28, 44, 64]
}

test "Paris is less astonished for each day that it has known" {
  rumors = [Rumor(:peddler, :tall, :fontainebleau, 0, roads.route(:fontainebleau, :paris))]
  expect astonishment(rumors, 23) == 100
  expect astonishment(rumors, 24) == 90
  expect astonishment(rumors, 4 * 24) == 84
  expect astonishment(rumors, 400 * 24) == 0
}

// This is at the hour that the courier gets there.
fn astonishment_after(courier: Courier, tale: Tale) -> Int {
  rumor = Rumor(courier, tale, :fontainebleau, 0, roads.route(:fontainebleau, :paris))
  astonishment([rumor], 2 * courier.pace)
}

test astonishment_after {
  :admirers, :plain    => 98
  :gazette, :plain     => 98
  :gazette, :tall      => 90
  :gazette, :monstrous => 78
  :grumblers, :plain   => 86
  :rioters, :plain     => 76
}

test "Paris counts every report that it has had, even two of a kind, and none that's on the road" {
  route = roads.route(:fontainebleau, :paris)
  rumors = [0, 24].map(sent => Rumor(:peddler, :tall, :fontainebleau, sent, route))
  expect astonishment(rumors, 47) == 90
  expect astonishment(rumors, 48) == 78
}
