// Valence has 3,500 residents, none of whom would pay 20 sous.
fn valence(excitement: Percent, expects: Tale = :plain, temper: Temper = :sober) -> Audience {
  Audience {
    town: :valence,
    temper,
    talk: Talk { excitement, distrust: 0, expects },
    is_raining: false,
  }
}

expect valence(0).showing(BoxOffice(), 10).crowd == 87
expect valence(0, temper: :curious).showing(BoxOffice(), 10).crowd == 350
expect valence(100).showing(BoxOffice(), 10).crowd == 1662
expect valence(100).showing(BoxOffice(), 10).takings == 831
expect valence(100).showing(BoxOffice(), 20).crowd == 0
expect Audience { ..valence(100), is_raining: true }.showing(BoxOffice(), 10).crowd == 1102

test "a second showing draws only those who haven't paid" {
  var box_office = BoxOffice()
  box_office.admit(:valence, 1662)
  box_office.admit(:lyon, 9000)
  expect valence(100).showing(box_office, 10).crowd == 0
  expect valence(100).showing(box_office, 15).crowd == 0
  expect valence(100).showing(box_office, 5).crowd == 831
}

test "the mood depends on the tale, the price and the town's temper" {
  expect valence(100, expects: :tall).showing(BoxOffice(), 10).mood == :doubtful
  expect valence(100, expects: :tall).showing(BoxOffice(), 12).mood == :angry
  expect valence(100, expects: :tall, temper: :quarrelsome).showing(BoxOffice(), 10).mood == :angry
  expect valence(100, expects: :tall, temper: :credulous).showing(BoxOffice(), 10).mood
    == :delighted
}

test "rioters take back two fifths of the takings" {
  riot = valence(100, expects: :monstrous).showing(BoxOffice(), 10)
  expect (riot.anger, riot.mood, riot.refunds, riot.profit()) == (56, :rioting, 332, 499)
}

test "an empty yard can't riot" {
  expect valence(100, expects: :monstrous).showing(BoxOffice(), 20).anger == 0
}

// Valence's showing, with wagons that cost 120 fr to Grenoble, whose top price is 26 sous.
fn joined(here: Audience, there: Audience, price: Price) -> Showing {
  away = Audience { ..there, town: :grenoble }.showing(BoxOffice(), price)
  here.showing(BoxOffice(), price).joined_by(away, 120)
}

test "wagons bring up to 500, and the takings are rounded once, on the whole crowd" {
  full = joined(valence(100), valence(100), 10)
  expect (full.crowd, full.passengers(), full.takings, full.profit()) == (2162, 500, 1081, 961)

  // Apart, the 113 would pay 39 fr and the 237 would pay 82 fr.
  few = joined(valence(0), valence(0), 7)
  expect (few.crowd, few.passengers(), few.takings, few.profit()) == (350, 237, 122, 2)
}

test "the whole crowd takes the worse mood, and all of it takes money back" {
  (truthful, misled) = (valence(100), valence(100, expects: :monstrous))
  expect joined(misled, truthful, 10).mood == :rioting

  // The price is less dear in Grenoble, so the same lie only makes its people angry.
  angry = joined(truthful, misled, 10)
  expect (angry.mood, angry.refunds, angry.profit()) == (:angry, 162, 799)
}

test "a town from which nobody comes has no say in the mood, even the one that she's in" {
  only_passengers = joined(valence(100, expects: :monstrous), valence(100), 20)
  expect (only_passengers.crowd, only_passengers.mood) == (500, :delighted)
  nobody = joined(valence(100), valence(100, expects: :monstrous), 26)
  expect (nobody.crowd, nobody.mood, nobody.profit()) == (0, :delighted, -120)
}
