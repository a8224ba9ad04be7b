// The price, and the forecast of a showing. The rest of this tab is in wagons.tests and
// showing_warnings.tests, and how long its choices last is in ../plans.tests.
import test_tabs { css }
import ../rules/journey { Move }
import ../rules/publicity { Commission }
import ../testing/helpers { figures, hint, open_after, open_gates, spend_time }
import ../testing/journeys { lying_to_marseille }

with test_tabs

test "a showing earns what was forecast" {
  tab = open_after([])
  expect tab.texts(css("#forecast dd")) == ["8 sous", "1,750", "Delighted", "700 fr"]
  expect tab.attribute(css("rect.chosen"), "height") == "102"
  tab.type("Admission", "12")
  expect tab.texts(css("#forecast dd")) == ["12 sous", "875", "Delighted", "525 fr"]
  expect tab.attribute(css("rect.chosen"), "height") == "77"
  spend_time(tab, open_gates)
  expect figures(tab) == ["21 May", "525 fr", "2 bales", "1", "100%"]
}

test "only a lower price brings anyone on the second day" {
  tab = open_after([:show(8)])
  expect tab.texts(css("#audience")) == [
    "Marseille is 43% excited, and expects a giraffe. 1,750 have paid already, and won’t again.",
  ]
  expect hint(tab, open_gates) == "Nobody new would come at this price."

  // Of the 3,010 who are interested, 2,257 would pay 4 sous.
  tab.type("Admission", "4")
  expect tab.texts(css("#forecast dd")) == ["4 sous", "507", "Delighted", "101 fr"]
}

test "a riot is forecast, with what it will cost" {
  tab = open_after(lying_to_marseille)

  // The crew's 31%, the admirers' 4% and the handbills' 32% interest 4,550. Half would pay, and 875
  // already have.
  expect tab.texts(css("#forecast dd")) == ["8 sous", "1,400", "Rioting", "336 fr"]

  // The riot tires her by 4, and the empty cart by 2 more.
  expect hint(tab, open_gates)
    == "They’ll take 224 fr back. Reports of a riot will go 10 stages down every road. Fatigue +6."

  // Up to 7 sous they'd only be angry, and from 13 nobody new would come.
  expect tab.count(css("rect.mood-angry")) == 7 and tab.count(css("rect.mood-rioting")) == 5
}

test "each town starts at its own price, and there's no showing on the road" {
  tab = open_after([])
  tab.click("Travel")
  spend_time(tab, "To Aix")
  expect tab.value("Admission") == "13" and tab.attribute("Admission", "max") == "26"
  tab.click("Travel")
  spend_time(tab, "To Gap")
  expect tab.is_disabled("Show her")
}

test "the chart shows what's kept after refunds, and a bar picks its price" {
  tab = open_after(lying_to_marseille)

  // The riot's 336 fr is 66% of the 502 fr that an angry crowd would leave.
  expect ["x", "y", "height"].map(name => tab.attribute(css("rect.chosen"), name) else "")
    == ["71", "34", "68"]
  tab.click(css(".booth rect:nth-of-type(6)"))
  expect tab.texts(css("#forecast dd")) == ["6 sous", "1,968", "Angry", "502 fr"]
  expect hint(tab, open_gates)
    == "They’ll take 88 fr back. Angry letters will go 6 stages down every road. Fatigue +4."
}

test "the page says whether a crowd is large enough to make news" {
  tab = open_after([:show(8)])
  tab.type("Admission", "5")
  expect tab.texts(css("#forecast dd"))[1] == "319"
  expect hint(tab, open_gates) == "Their praise will go 3 stages down every road. Fatigue +1."
  tab.type("Admission", "6")
  expect hint(tab, open_gates) == "So few will make no news. Fatigue +1."
}

test "the audience is described by today's weather, and by the tale that it has heard" {
  tall_tale = Move.hire(Commission { medium: :peddler(:aix), tale: :tall })
  rests = List.filled(4, Move.rest(:field))

  // This is the last day of a wet spell, and the peak of the peddler's tale.
  tab = open_after([Move.show(8)] + rests + rests + [tall_tale] + rests)
  expect tab.texts(css("#audience")) == [
    "Marseille is 32% excited, and expects a giant. The rain will keep a third at home. "
      + "1,750 have paid already, and won’t again.",
  ]
}

test "the fatigue that's forecast counts a day without hay" {
  tab = open_after([:walk(:aix), :walk(:avignon)])
  expect figures(tab)[2..4] == ["0 bales", "6"]
  expect hint(tab, open_gates) == "So few will make no news. Fatigue +3."
  spend_time(tab, open_gates)
  expect figures(tab)[3] == "9"
}
