// Valence has 3,500 residents, none of whom would pay 20 sous.
fn valence(excitement: Percent, expects: Tale = :plain, temper: Temper = :sober) -> Audience {
  Audience {
    town: :valence,
    temper,
    talk: Talk { excitement, distrust: 0, expects },
    is_raining: false,
  }
}

expect valence(0).showing(BoxOffice(), 10).crowd == 87
expect valence(0, temper: :curious).showing(BoxOffice(), 10).crowd == 350
expect valence(100).showing(BoxOffice(), 10).crowd == 1662
expect valence(100).showing(BoxOffice(), 10).takings == 831
expect valence(100).showing(BoxOffice(), 20).crowd == 0
expect Audience { ..valence(100), is_raining: true }.showing(BoxOffice(), 10).crowd == 1102

test "a second showing draws only those who haven't paid" {
  var box_office = BoxOffice()
  box_office.admit(:valence, 1662)
  box_office.admit(:lyon, 9000)
  expect valence(100).showing(box_office, 10).crowd == 0
  expect valence(100).showing(box_office, 15).crowd == 0
  expect valence(100).showing(box_office, 5).crowd == 831
}

test "the mood depends on the tale, the price and the town's temper" {
  expect valence(100, expects: :tall).showing(BoxOffice(), 10).mood == :doubtful
  expect valence(100, expects: :tall).showing(BoxOffice(), 12).mood == :angry
  expect valence(100, expects: :tall, temper: :quarrelsome).showing(BoxOffice(), 10).mood == :angry
  expect valence(100, expects: :tall, temper: :credulous).showing(BoxOffice(), 10).mood
    == :delighted
}

test "rioters take back two fifths of the takings" {
  riot = valence(100, expects: :monstrous).showing(BoxOffice(), 10)
  expect (riot.anger, riot.mood, riot.refunds, riot.profit()) == (56, :rioting, 332, 499)
}

test "an empty yard can't riot" {
  expect valence(100, expects: :monstrous).showing(BoxOffice(), 20).anger == 0
}
