// Where the focus is after a button has been pressed.
import test_tabs { BrowserTab, becomes_true, css, wait }
import ../rules/game { Game }
import ../rules/journey { Move }
import ../testing/helpers { figures, open_after, open_game, open_gates, save_elsewhere }

with test_tabs

fn is_on_open_tab(page: BrowserTab) -> Bool {
  page.is_focused(css("[role=tab][aria-selected=true]"))
}

test "a move's button has the focus again afterward, or else the open tab has" {
  page = open_after([])
  page.click("Travel")
  page.press_in("Open field", "enter")
  wait(1s)
  page.press("enter")
  wait(1s)
  expect figures(page)[0] == "22 May"
  page.press_in("To Aix", "enter")
  wait(1s)
  expect page.is_focused("Show her") and is_on_open_tab(page)
}

test "no button leaves a player at the keyboard without the focus" {
  set_time_limit(120s)
  shopping: List<Move> = [:show(8), :buy_hay(1)]
  damaged: List<Move> = [:buy_coat, :walk(:arles)]
  (moves, name) = each(
    (shopping, "Show her"),
    (shopping, "Spread the word"),
    (shopping + [Move.walk(:aix)], "Travel"),
    (damaged, "Travel"),
    (List.filled(55, Move.rest(:field)), "Travel"),
    (List.filled(56, Move.rest(:field)), "The verdict"),
  )

  game = Game { seed: 1827, moves }
  page = open_game(game)
  page.click(name)
  labels = page.texts(css(".move:enabled b, :is(figure, article, [role=alert]) button"))
  expect labels.size >= 2
  for label in labels {
    save_elsewhere(page, game)
    page.reload()
    page.click(name)
    page.press_in(label, "enter")
    expect becomes_true(30s, () => not page.is_visible("Skip ahead"))
    can_be_pressed = page.is_visible(label) and page.is_enabled(label)
    has_place = if can_be_pressed { page.is_focused(label) } else { is_on_open_tab(page) }
    expect (label, has_place) == (label, true)
  }
}

test "the focus stays wherever the player has put it during a move" {
  page = open_after([])
  page.click("Travel")
  page.press_in(each("Open field", "To Arles"), "enter")
  wait(200ms)
  (key, presses, target) = each(
    ("shift+tab", 1, css("[role=tabpanel]")),
    ("shift+tab", 2, css("[role=tab]", text: "Travel")),
    ("tab", 1, css(".frame :focus")),
  )

  for _ in 0..presses { page.press(key) }
  expect page.is_focused(target)
  wait(2s)
  expect page.is_focused(target)
}

test "a click on the page's background during a move leaves the focus nowhere" {
  page = open_after([])
  page.click("Travel")
  page.press_in("Open field", "enter")
  page.click(css("h1"))
  wait(1s)
  expect page.count(css(":focus")) == 0
}

test "the focus comes back from a Skip ahead that has gone, whether or not it was pressed" {
  page = open_after([])
  page.click("Travel")
  page.press_in("Open field", "enter")
  page.focus("Skip ahead")
  if each(true, false) { page.press("enter") } else { wait(1s) }
  expect figures(page)[0] == "21 May" and page.is_focused("Open field")
}

test "the page doesn't jump back to the desk for a player who has scrolled up after a click" {
  page = open_after([])
  page.resize(360, 640)
  page.click("Travel")
  page.click("To Arles")
  page.scroll_by(css(".weather"), 0.0, -2000.0)
  wait(3s)
  expect is_on_open_tab(page) and page.bounding_box(css("h1")).y >= 0.0
}

test "a control of Show her doesn't keep the focus once it would be for another town or journey" {
  page = open_after([])
  page.focus(each("Admission", open_gates))
  save_elsewhere(page, each(Game { seed: 1827, moves: [:walk(:aix)] }, Game { seed: 5 }))
  expect page.is_visible(open_gates) and page.is_focused(css("[role=tabpanel]"))
}
