import json
import test_tabs { BrowserTab, css, open_tab, role, wait }
import ./rules/journey { Journey }
import ./testing/helpers {
  figures, hint, open_after, open_gates, open_save, save_elsewhere, saved_game, spend_time,
}

with test_tabs

test "a walk that's being watched gives way to what another tab has saved" {
  tab = open_after([])
  tab.click("Travel")
  tab.click("To Arles")
  expect tab.is_visible("Skip ahead")
  save_elsewhere(tab, Game { seed: 1, moves: List.filled(5, Move.rest(:field)) })
  expect figures(tab)[0] == "25 May" and not tab.is_visible("Skip ahead")
}

test "a tab that has missed another's showing can't charge the same people again" {
  tab = open_after([])
  save_elsewhere(tab, Game { seed: 1827, moves: [:show(8)] }, is_heard: false)
  expect tab.texts(css("#forecast dd"))[1] == "1,750"
  tab.click(open_gates)
  wait(4s)
  expect figures(tab)[..2] == ["21 May", "700 fr"] and tab.texts(css("#forecast dd"))[1] == "0"
  tab.click(open_gates)
  wait(4s)
  expect figures(tab)[..2] == ["22 May", "700 fr"]
}

test "a tab that doesn't know that she's tired can't make her walk" {
  tab = open_after([:walk(:aix)])
  tab.click("Travel")
  tired = Game { seed: 1827, moves: [:walk(:aix), :walk(:gap), :walk(:gap)] }
  save_elsewhere(tab, tired, is_heard: false)
  tab.click("To Gap")
  wait(4s)
  expect saved_game(tab) == tired and tab.is_disabled("To Gap")
}

test "an old verdict's tab can't throw away the journey that another tab has begun" {
  tab = open_after(List.filled(56, :rest(:field)))
  begun = Game { seed: 5, moves: [:show(8), :walk(:aix)] }
  save_elsewhere(tab, begun, is_heard: false)
  tab.click("Land another giraffe")
  expect saved_game(tab) == begun and figures(tab)[..2] == ["22 May", "700 fr"]
}

// Every button that's on offer, apart from the tabs' and the map's.
fn buttons(tab: BrowserTab) -> List<Text> {
  tab.texts(css(".move:not([disabled]) b, :is(header, figure, article) button:not([disabled])"))
}

test "no button changes a journey that its tab hasn't shown" {
  set_time_limit(120s)
  shopping: List<Move> = [:show(8), :buy_hay(1)]
  (moves, page) = each(
    (shopping, "Show her"),
    (shopping, "Spread the word"),
    (shopping, "Travel"),
    (List.filled(56, Move.rest(:field)), "The verdict"),
  )

  // The other tab has gone on with this journey, or has begun another.
  shown = Game { seed: 1827, moves }
  unseen = each(
    Game { seed: 1827, moves: shopping + [Move.buy_hay(1)] },
    Game { seed: 5, moves: shopping },
  )
  tab = open_after(moves)
  tab.click(page)
  labels = buttons(tab).filter(label => label is not "How to play" | "Watch the journey again")
  expect labels.size >= 2
  for label in labels {
    save_elsewhere(tab, shown)
    tab.click(page)
    save_elsewhere(tab, unseen, is_heard: false)
    tab.click(label)
    if tab.is_visible("Abandon it") { tab.click("Abandon it") }
    expect (label, saved_game(tab)) == (label, unseen)
    expect figures(tab)[..2] == ["21 May", "{unseen.latest().purse} fr"]
  }
}

test "a game can be played and abandoned when its save is unreadable, or can't be written" {
  tab = open_after([:show(8)])
  if each(true, false) {
    tab.store(:local, "game", "not a game")
  } else {
    tab.set_storage_full(true)
  }

  tab.click("Start over")
  tab.click("Abandon it")
  for date in ["21 May", "22 May"] {
    spend_time(tab, open_gates)
    expect figures(tab)[..2] == [date, "700 fr"]
  }
}

test "the verdict waits until the last day has been watched, and stays up during a replay" {
  tab = open_after(List.filled(55, :rest(:field)))
  tab.click("Travel")
  tab.click("Open field")
  expect not tab.is_visible("The King Sends Dragoons")
  wait(1s)
  tab.click("Watch the journey again")
  expect figures(tab)[0] == "20 May" and tab.is_visible("The King Sends Dragoons")
}

test "she's seen to walk on a day that began with a purchase" {
  tab = open_after([:show(8), :buy_coat])
  tab.click("Travel")
  tab.click("To Aix")
  expect tab.count(css("figure .walking")) == 1 and tab.count(css(".procession .walking")) == 1
}

test "each new journey has another seed" {
  tab = open_after([:show(8)])
  var seeds = Set.of([1827])
  for _ in 0..3 {
    tab.click("Start over")
    tab.click("Abandon it")
    seeds.add(saved_game(tab).seed)
  }

  expect seeds.size == 4 and saved_game(tab).moves.is_empty()
}

const unreadable =
  "The saved journey can’t be read, so it hasn’t been restored. Playing on will replace the save."

const may_differ = "so this journey may differ from the one that was played."
const coat_on_credit = json.encode(Game { seed: 1827, moves: [:buy_coat, :show(8)] })

fn notices(tab: BrowserTab) -> List<Text> { tab.texts(css("[role=alert] p")) }

test "a save that can't be read is reported, and only playing on replaces it" {
  tab = open_save("not a game")
  expect figures(tab)[0] == "20 May" and notices(tab) == [unreadable]
  tab.click("Dismiss")
  expect notices(tab) == [] and tab.stored(:local, "game") == "not a game"
  tab.reload()
  expect notices(tab) == [unreadable]
  tab.click(open_gates)
  expect notices(tab) == [] and saved_game(tab) == Game { seed: 1827, moves: [:show(8)] }
}

test "a save with a move that the rules refuse says that it was left out" {
  tab = open_save(coat_on_credit)
  tab.click("Travel")
  expect figures(tab)[..2] == ["21 May", "700 fr"]
  expect hint(tab, "A raincoat") == "Lasts 4 wet days. She has none."
  expect notices(tab)
    == ["1 move was left out of your save because the rules refuse it, {may_differ}"]
  tab.click(each("Dismiss", "A bale of hay", "Open field"))
  expect notices(tab) == []
  wait(4s)
  expect notices(tab) == []
}

test "there's no notice with no save, or with a sound one" {
  tab = if each(true, false) { open_tab("/") } else { open_after([:show(8), :buy_coat]) }
  expect tab.count(role(:alert)) == 0
}

test "either notice is on a phone's first screen, even one that reopens scrolled down" {
  tab = open_save(each("not a game", coat_on_credit))
  tab.resize(320, 568)
  if each(false, true) {
    tab.click("Travel")
    tab.reload()
    wait(1s)
    expect tab.bounding_box(css("h1")).y < 0.0
  }

  box = tab.bounding_box(role(:alert))
  expect box.y >= 0.0 and box.y + box.height <= 568.0
  expect not tab.overflows_horizontally(css("html"))
}

// What the page owes a player who opens this save.
fn notices_due(text: Str) -> List<Text> {
  game = json.try_decode<Game>(text) else return [unreadable]
  var replayed = Journey(game.seed), refused = 0
  for move in game.moves {
    if replayed.allows(move) { replayed.play(move) } else { refused += 1 }
  }

  match refused {
    0 => []
    1 => ["1 move was left out of your save because the rules refuse it, {may_differ}"]
    else => [
      "{refused} moves were left out of your save because the rules refuse them, {may_differ}",
    ]
  }
}

fn expect_told_of(tab: BrowserTab, text: Str) {
  tab.store(:local, "game", text)
  tab.reload()
  expect (text, notices(tab)) == (text, notices_due(text))
  expect tab.stored(:local, "game") == text
}

test "a save with any moves is restored whole or reported, and is left as it was" (
  moves: List<Move>,
) {
  set_time_limit(180s)
  expect_told_of(open_tab("/"), json.encode(Game { seed: 1827, moves: [Move.show(8)] + moves }))
}

test "a save that has lost any one character is restored whole or reported, and is left as it was" {
  set_time_limit(480s)
  tab = open_tab("/")
  sound = json.encode(Game { seed: 15, moves: [:show(12), :buy_hay(2), :walk(:aix), :buy_coat] })
  for i in 0..sound.size { expect_told_of(tab, "{sound[..i]}{sound[i + 1..]}") }
}

test "a save that goes wrong while the page is open is reported" {
  tab = open_after([])
  for text in [coat_on_credit, "not a game", json.encode(Game { seed: 5 }), "not a game"] {
    tab.store(:local, "game", text)
    expect (text, notices(tab)) == (text, notices_due(text))
    if tab.is_visible("Dismiss") { tab.click("Dismiss") }
  }
}

test "a move in one tab, or a new journey, takes the notice down in both" {
  first = open_save(each("not a game", coat_on_credit))
  second = open_tab("/")
  expect notices(first).size == 1 and notices(second) == notices(first)
  for label in each(["Travel", "Open field"], ["Start over", "Abandon it"]) { second.click(label) }
  expect notices(first) == [] and notices(second) == []
}
