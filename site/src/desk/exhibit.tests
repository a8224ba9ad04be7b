import test_tabs { css }
import ../helpers { figures, hint, lying_to_marseille, open_after, paris_warnings, spend_time }
import ../rules/game { Game }
import ../rules/giraffe { Bales }
import ../rules/journey { Move }
import ../rules/publicity { Commission }
import ../rules/roads
import ../rules/rumor { Tale }

with test_tabs

const open_gates = "Open the gates for a day"

test "a showing earns what was forecast" {
  tab = open_after([])
  expect tab.texts(css("#forecast dd")) == ["8 sous", "1,750", "Delighted", "700 fr"]
  expect tab.attribute(css("rect.chosen"), "height") == "102"
  tab.type("Admission", "12")
  expect tab.texts(css("#forecast dd")) == ["12 sous", "875", "Delighted", "525 fr"]
  expect tab.attribute(css("rect.chosen"), "height") == "77"
  spend_time(tab, open_gates)
  expect figures(tab) == ["21 May", "525 fr", "2 bales", "1", "100%"]
}

test "only a lower price brings anyone on the second day" {
  tab = open_after([:show(8)])
  expect tab.texts(css("#audience")) == [
    "Marseille is 43% excited, and expects a giraffe. 1,750 have paid already, and won’t again.",
  ]
  expect hint(tab, open_gates) == "Nobody new would come at this price."

  // Of the 3,010 who are interested, 2,257 would pay 4 sous.
  tab.type("Admission", "4")
  expect tab.texts(css("#forecast dd")) == ["4 sous", "507", "Delighted", "101 fr"]
}

test "a riot is forecast, with what it will cost" {
  tab = open_after(lying_to_marseille)

  // The crew's 31%, the admirers' 4% and the handbills' 32% interest 4,550. Half would pay, and 875
  // already have.
  expect tab.texts(css("#forecast dd")) == ["8 sous", "1,400", "Rioting", "336 fr"]

  // The riot tires her by 4, and the empty cart by 2 more.
  expect hint(tab, open_gates)
    == "They’ll take 224 fr back. Reports of a riot will go 10 stages down every road. Fatigue +6."

  // Up to 7 sous they'd only be angry, and from 13 nobody new would come.
  expect tab.count(css("rect.mood-angry")) == 7 and tab.count(css("rect.mood-rioting")) == 5
}

test "each town starts at its own price, and there's no showing on the road" {
  tab = open_after([])
  tab.click("Travel")
  spend_time(tab, "To Aix")
  expect tab.value("Admission") == "13" and tab.attribute("Admission", "max") == "26"
  tab.click("Travel")
  spend_time(tab, "To Gap")
  expect tab.is_disabled("Show her")
}

test "the chart shows what's kept after refunds, and a bar picks its price" {
  tab = open_after(lying_to_marseille)

  // The riot's 336 fr is 66% of the 502 fr that an angry crowd would leave.
  expect ["x", "y", "height"].map(name => tab.attribute(css("rect.chosen"), name) else "")
    == ["71", "34", "68"]
  tab.click(css(".booth rect:nth-of-type(6)"))
  expect tab.texts(css("#forecast dd")) == ["6 sous", "1,968", "Angry", "502 fr"]
  expect hint(tab, open_gates)
    == "They’ll take 88 fr back. Angry letters will go 6 stages down every road. Fatigue +4."
}

test "the page says whether a crowd is large enough to make news" {
  tab = open_after([:show(8)])
  tab.type("Admission", "5")
  expect tab.texts(css("#forecast dd"))[1] == "319"
  expect hint(tab, open_gates) == "Their praise will go 3 stages down every road. Fatigue +1."
  tab.type("Admission", "6")
  expect hint(tab, open_gates) == "So few will make no news. Fatigue +1."
}

test "the audience is described by today's weather, and by the tale that it has heard" {
  tall_tale = Move.hire(Commission { medium: :peddler(:aix), tale: :tall })
  rests = List.filled(4, Move.rest(:field))

  // This is the last day of a wet spell, and the peak of the peddler's tale.
  tab = open_after([Move.show(8)] + rests + rests + [tall_tale] + rests)
  expect tab.texts(css("#audience")) == [
    "Marseille is 32% excited, and expects a giant. The rain will keep a third at home. "
      + "1,750 have paid already, and won’t again.",
  ]
}

test "the fatigue that's forecast counts a day without hay" {
  tab = open_after([:walk(:aix), :walk(:avignon)])
  expect figures(tab)[2..4] == ["0 bales", "6"]
  expect hint(tab, open_gates) == "So few will make no news. Fatigue +3."
  spend_time(tab, open_gates)
  expect figures(tab)[3] == "9"
}

// She has come quietly, and has rested while a peddler told this tale in Fontainebleau alone.
fn at_fontainebleau(tale: Tale) -> List<Move> {
  var game = Game { seed: 1827, moves: [:show(8)] }
  for hop in roads.route(:marseille, :fontainebleau) {
    if hop.from.hay_price <= 12 { game.play(:buy_hay(Bales(10 - game.latest().giraffe.hay))) }
    while game.latest().town() != hop.to {
      game.play(if game.latest().giraffe.is_tired() { :rest(:field) } else { :walk(hop.to) })
    }
  }

  game.play(:hire(Commission { medium: :peddler(:fontainebleau), tale }))
  for _ in 0..4 { game.play(:rest(:field)) }
  game.play(:buy_hay(Bales(10 - game.latest().giraffe.hay)))
  game.moves
}

test "a showing warns of what its news will cost in Paris, and it costs that" {
  (tale, price, mood, points, astonishment) = each(
    (Tale.monstrous, "20", "Rioting", 26, "74%"),
    (Tale.monstrous, "10", "Angry", 16, "84%"),
    (Tale.plain, "10", "Delighted", 2, "98%"),
  )

  tab = open_after(at_fontainebleau(tale))
  expect figures(tab)[2..] == ["10 bales", "0", "100%"]
  tab.type("Admission", price)
  expect tab.texts(css("#forecast dd"))[2] == mood
  expect paris_warnings(tab) == ["Paris will lose about {points} points of astonishment."]
  spend_time(tab, open_gates)
  tab.click("Travel")
  spend_time(tab, "To Paris")
  expect figures(tab)[4] == astonishment and paris_warnings(tab) == []
}

test "the warning about Paris goes when the price leaves the crowd doubtful or small" {
  tab = open_after(at_fontainebleau(:monstrous))
  for (price, crowd, warnings) in [("1", "1,480", 0), ("27", "313", 1), ("28", "269", 0)] {
    tab.type("Admission", price)
    expect (tab.texts(css("#forecast dd"))[1], paris_warnings(tab).size) == (crowd, warnings)
  }
}

test "a riot far from Paris says how far it will be heard, and no more" {
  tab = open_after(lying_to_marseille)
  expect hint(tab, open_gates).contains("10 stages") and paris_warnings(tab) == []
}
