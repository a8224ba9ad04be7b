// What the buttons promise is compared with what their moves do, all through random journeys.
import json
import test_tabs { BrowserTab }
import ../helpers { hint, open_after, paris_warnings }
import ../rules/box_office { Price }
import ../rules/game { Game }
import ../rules/giraffe { Lodging }
import ../rules/journey { Journey }
import ../rules/model
import ../rules/outlook { plain_arrival }
import ../rules/rumor { Courier }
import ../rules/talk
import ../rules/towns { Town }

with test_tabs

// Puts the page at each morning of a few journeys on which she has just come to a town.
fn on_each_arrival(check: fn(BrowserTab, Journey, Town), journeys: Int = 4) {
  tab = open_after([])
  for seed in 0..journeys {
    var game = Game { seed }
    for entry in model.play_both(seed).journal {
      game.moves.push(entry.move)
      journey = game.latest()
      town = journey.town() else continue
      if entry.move is not :walk(_) or not journey.allows(:rest(:field)) { continue }
      tab.store(:local, "game", json.encode(game))
      check(tab, journey, town)
    }
  }
}

fn fatigue_after(take journey: Journey, move: Move) -> Int {
  journey.play(move)
  journey.giraffe.fatigue
}

test "a showing and each rest leave her as tired as their buttons say" {
  set_time_limit(120s)
  var bales_seen = Set<Int>()
  on_each_arrival((tab, journey, town) => {
    before = journey.giraffe.fatigue
    price = Price(town.top_price / 2)
    if journey.showing(town, price).crowd > 0 {
      bales_seen.add(journey.giraffe.hay)
      (_, promised) = hint(tab, "Open the gates for a day").cut_text("Fatigue ")
      expect promised == "+{fatigue_after(journey, :show(price)) - before}."
    }

    tab.click("Travel")
    for lodging in Lodging.all.filter(other => journey.allows(:rest(other))) {
      expect hint(tab, lodging.label)
        == "Fatigue {before} → {fatigue_after(journey, :rest(lodging))}"
    }
  })

  expect bales_seen.has(0) and bales_seen.has(1)
}

// Takes her there, resting only when she must, and gives the journey on each morning of the way.
fn mornings_to(take journey: Journey, to: Town) -> List<Journey> {
  var mornings = List<Journey>()
  while journey.ending is none and journey.town() != to {
    mornings.push(journey)
    journey.play(if journey.allows(:walk(to)) { :walk(to) } else { :rest(:field) })
  }

  mornings
}

test "a road's button warns just when she'd tire or go hungry on it" {
  set_time_limit(120s)
  var warnings_seen = Set<(Bool, Bool)>()
  on_each_arrival((tab, journey, _) => {
    tab.click("Travel")
    for to in Town.all.filter(other => journey.allows(:walk(other))) {
      said = hint(tab, "To {to.label}")
      mornings = mornings_to(journey, to)
      tires_after = mornings.find_where(morning => morning.giraffe.is_tired())
      goes_hungry = mornings.any(morning => morning.giraffe.hay == 0)
      expect (said, said.contains("Not enough hay!")) == (said, goes_hungry)
      expect said.contains("tire") == (tires_after is not none)
      if tires_after is some(stages) { expect said.contains("She’ll tire after {stages}.") }
      warnings_seen.add((tires_after is not none, goes_hungry))
    }
  })

  expect warnings_seen.size == 4
}

table reach_of(courier: Courier) -> Int {
  :admirers  => 3
  :grumblers => 6
  else       => 10
}

test "at any price, a showing says how far its news goes and what it will have cost in Paris" {
  set_time_limit(120s)
  var seen = Set<(Courier, Bool)>()
  on_each_arrival((tab, journey, town) => {
    for price in [2, town.top_price / 2, town.top_price * 2 / 3] {
      var shown = journey.foreseen()
      shown.play(:show(Price(price)))
      news = shown.rumors[journey.rumors.size..]
      loss = 100 - talk.astonishment(news, plain_arrival(shown, :paris) * 24)
      points = min(loss, journey.astonishment())

      tab.type("Admission", "{price}")
      said = hint(tab, "Open the gates for a day")
      expect [3, 6, 10].filter(reach => said.contains(" {reach} stages"))
        == news.map(rumor => reach_of(rumor.courier))
      expect paris_warnings(tab)
        == if loss == 0 { [] } else { ["Paris will lose about {points} points of astonishment."] }
      for rumor in news { seen.add((rumor.courier, loss > 0)) }
    }
  }, journeys: 11)

  expect seen.size == 6
}
