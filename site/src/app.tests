import test_tabs { css, open_tab, wait }
import ./helpers { figures, open_after }

with test_tabs

test "the map has every town and road, and the giraffe is at Marseille" {
  tab = open_tab("/")
  expect tab.count(css(".town")) == 24 and tab.count(css(".road")) == 39
  expect tab.attribute(css(".procession"), "transform") == "translate(508.0 786.0)"
}

test "the instructions open and close" {
  tab = open_tab("/")
  expect tab.is_visible(
    "Reach Paris by 15 July, and end with 4,000 fr and the capital 75% astonished."
  )
  tab.click("How to play")
  expect tab.is_visible("How to walk a giraffe to Paris")
  for rule in [
    "builds for 4 days and fades over 8.",
    "20 sous to the franc",
    "hay adds 2 more",
    "At 8 she won’t walk",
  ] {
    expect tab.has_text(css(".help"), rule)
  }

  tab.press("escape")
  expect not tab.is_visible("How to walk a giraffe to Paris")
}

test "starting over asks first" {
  tab = open_after([:show(8)])
  tab.click("Start over")
  tab.click("Keep walking")
  expect figures(tab)[1] == "700 fr"
  tab.click("Start over")
  tab.click("Abandon it")
  expect figures(tab)[..2] == ["20 May", "0 fr"]
}

test "two tabs that play at the same time share one journey" {
  first = open_tab("/")
  second = open_tab("/")
  first.click("Open the gates for a day")
  second.click("Open the gates for a day")
  wait(2s)
  expect figures(first) == ["22 May", "700 fr", "1 bale", "2", "100%"]
  expect figures(second) == figures(first)
}

test "a save that can't be read gives a new journey" {
  tab = open_after([:show(8)])
  tab.store(:local, "game", `{"seed":1,"moves":[{"show":-5}]}`)
  tab.reload()
  expect figures(tab)[..2] == ["20 May", "0 fr"]
}

test "every tab fits a phone" {
  tab = open_after([:show(8)])
  tab.resize(360, 740)
  for name in ["Show her", "Spread the word", "Travel", "Accounts"] {
    tab.click(name)
    expect not tab.overflows_horizontally(css("html"))
  }
}

test "random clicking breaks nothing" {
  set_time_limit(120s)
  tab = open_after([:show(8)])
  tab.run_random_steps(120)
}
