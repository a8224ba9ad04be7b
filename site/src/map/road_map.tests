import test_tabs { css, wait }
import ../helpers { open_after, spend_time }
import ../rules/journey { Move }
import ../rules/publicity { Commission }

with test_tabs

const peddler = Move.hire(Commission { medium: :peddler(:grenoble), tale: :tall })

test "a peddler is drawn where he has got to, and a town glows only after he has been there" {
  tab = open_after([:show(8), peddler, :rest(:field)])
  tab.click("Travel")

  // In a day he covers the stage to Aix, and one of the three from there to Gap.
  expected = geometry.along(:aix, :gap, 1.0 / 3.0)
  expect tab.attribute(css(".tone-tall .courier"), "transform") == "translate({expected.text()})"
  expect tab.count(css("#halo-aix.tone-tall")) == 1 and tab.count(css("#halo-gap")) == 0
  spend_time(tab, "Open field")
  spend_time(tab, "Open field")

  // Gap has known for a day, and is 8% excited.
  expect tab.attribute(css("#halo-gap.tone-tall"), "r") == "17.3"
  expect tab.count(css("#halo-grenoble")) == 0
}

test "a town's card shows its excitement building and fading" {
  tab = open_after([:show(8), peddler])
  expect tab.texts(css("#prospects h2")) == ["Avignon"]
  tab.click("Look at Gap")
  expect tab.texts(css("#prospects p")) == [
    "2,500 residents, who’d pay under 16 sous. Hay is 10 fr.",
    "Curious: some will come unasked.",
  ]
  expect tab.texts(css("text.arrival")) == ["She’d come about 27 May"]

  // He gets there in two days, and the peak of 32% comes four days later.
  heights = [2, 3, 6, 10, 14].map(ahead => {
    tab.attribute(css(".sent rect:nth-of-type({ahead + 1})"), "height") else ""
  })

  expect heights == ["0", "4", "19", "9", "0"]
}

test "a riot marks the towns that have heard of it" {
  lie = Move.hire(Commission { medium: :handbills, tale: :monstrous })
  tab = open_after([:show(12), lie, :rest(:field), :rest(:field), :show(8)])
  expect tab.count(css(".tone-bad .courier")) == 3 and tab.count(css(".distrust")) == 0
  tab.click("Travel")
  spend_time(tab, "Open field")

  // Those are Marseille, Aix, Toulon, Arles, Nîmes, Avignon and Gap.
  expect tab.count(css(".distrust")) == 7
}

test "a town's card counts who has paid, and marks the day that she'd come" {
  tab = open_after([:show(8), :walk(:aix)])
  tab.press_in("Look at Marseille", "enter")
  expect tab.texts(css("#prospects p"))[0] == "1,750 of 7,000 residents have paid. Hay is 20 fr."

  // That's the middle of tomorrow's bar.
  expect tab.attribute(css("path.arrival"), "d") == "M21 4V80"
}

test "the procession moves along the road during a day" {
  tab = open_after([])
  tab.click("Travel")
  tab.click("To Aix")
  wait(400ms)

  // That's half a day, on a road of one stage.
  expected = geometry.along(:marseille, :aix, 0.5)
  expect tab.attribute(css(".procession"), "transform") == "translate({expected.text()})"
}
