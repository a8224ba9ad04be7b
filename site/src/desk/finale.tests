import test_tabs { BrowserTab, css, wait }
import ../rules/box_office { Price }
import ../rules/journey { Journey, Move }
import ../rules/publicity { Commission, Medium }
import ../rules/towns { Town }
import ../testing/helpers { figures, hint, open_after, open_gates, spend_time }
import ../testing/journeys { in_fontainebleau_on, moves_of, play_if_allowed, walk_to }

with test_tabs

fn hurry(tab: BrowserTab, label: Str) {
  tab.click(label)
  tab.click("Skip ahead")
}

fn travel_to(tab: BrowserTab, town: Str) {
  tab.click("Travel")
  if not tab.is_disabled("Fill the cart") { tab.click("Fill the cart") }
  while tab.is_visible("To {town}") {
    hurry(tab, if tab.is_disabled("To {town}") { "Open field" } else { "To {town}" })
  }
}

fn send_word_to(tab: BrowserTab, town: Str) {
  tab.click("Spread the word")
  tab.click("A tall tale")
  tab.click("Peddler")
  tab.type("Town", town)
  tab.click("Send the peddler")
  if town == "Aix" or town == "Valence" {
    tab.click("Handbills")
    tab.click("Print the handbills")
  }
}

// Goes up the Rhône and through Burgundy, showing her once in each town at the offered price.
fn play_through(tab: BrowserTab, buys_rumors: Bool) {
  for town in [
    "Aix", "Avignon", "Valence", "Lyon", "Chalon", "Dijon", "Auxerre", "Fontainebleau", "Paris",
  ] {
    hurry(tab, open_gates)
    if buys_rumors { send_word_to(tab, town) }
    travel_to(tab, town)
  }

  expect tab.is_disabled("Travel") and tab.is_disabled("Spread the word")
  expect tab.is_disabled("Itinerary")
  expect hint(tab, "Present her to Paris") == "She has one debut, and it ends the journey."
  hurry(tab, "Present her to Paris")
}

// The figures were worked out apart from this program.
test "a peddler to each town, and two printings, are enough to win" {
  set_time_limit(120s)
  tab = open_after([])
  play_through(tab, true)
  expect tab.texts(css("#reckoning dt + dd")) == ["4,410 fr", "84%", "3,704"]
  expect tab.stored(:local, "best score") == "3704" and tab.count(css(".short")) == 0
  tab.reload()
  expect tab.is_visible("Your best: 3,704")
  expect tab.is_visible("Paris Goes Giraffe-Mad")
}

test "without rumors she arrives poor, and a better score is kept" {
  set_time_limit(120s)
  tab = open_after([])
  tab.store(:local, "best score", "5000")
  play_through(tab, false)
  expect tab.is_visible("A Marvel, and a Pauper") and tab.is_visible("Your best: 5,000")
}

test "a debut to which nobody comes still ends the journey" {
  tab = open_after(in_fontainebleau_on(13) + [Move.walk(:paris)])
  tab.type("Admission", "30")
  expect hint(tab, "Present her to Paris") == "Nobody new would come at this price."
  hurry(tab, "Present her to Paris")
  expect tab.texts(css("article h2")) == ["A Marvel, and a Pauper"]
  expect tab.texts(css("#reckoning dt + dd")) == ["95 fr", "100%", "95"]
}

test "a late journey ends, can be watched again, and can be left in the middle of that" {
  tab = open_after(List.filled(55, :rest(:field)))
  tab.click("Travel")
  spend_time(tab, "Open field")
  expect tab.is_visible("The King Sends Dragoons") and not tab.is_visible("Travel")
  expect not tab.is_visible("Itinerary")
  expect tab.count(css("#reckoning")) == 0
  tab.click("Watch the journey again")
  wait(1.1s)
  expect figures(tab)[0] == "22 May"
  tab.click("Land another giraffe")
  wait(2s)
  expect figures(tab) == ["20 May", "0 fr", "3 bales", "0", "100%"]
  expect not tab.is_disabled(open_gates)
}

// A gazette from Lyon gets to Paris weeks ahead of her. She waits at Troyes so as to arrive on the
// last day.
fn stale_journey(sends_peddlers: Bool) -> List<Move> {
  var journey = Journey(1827)
  journey.play(:show(8))
  for town in [Town.aix, :avignon, :valence, :lyon, :chalon, :dijon, :troyes, :paris] {
    while town == :paris and journey.day < 52 { journey.play(:rest(:field)) }
    if sends_peddlers { play_if_allowed(edit journey, the_truth_by(:peddler(town))) }
    if sends_peddlers and town == :paris {
      for medium in [Medium.handbills, :gazette] {
        play_if_allowed(edit journey, the_truth_by(medium))
      }
    }

    play_if_allowed(edit journey, :buy_hay(4))
    walk_to(edit journey, town)
    journey.play(:show(Price(town.top_price / 2)))
    if town == :lyon { journey.play(the_truth_by(:gazette)) }
  }

  moves_of(journey)
}

fn the_truth_by(medium: Medium) -> Move { :hire(Commission { medium, tale: :plain }) }

test "a rich journey that Paris has tired of falls short only in astonishment" {
  tab = open_after(stale_journey(true))
  expect tab.texts(css("article h2")) == ["Giraffe Arrives at Last"]
  expect tab.texts(css("#reckoning dd"))
    == ["4,588 fr", "Goal: 4,000 fr", "8%", "Goal: 75%", "367", "Your best: 367"]
  expect tab.texts(css(".short dt")) == ["× Astonishment"]
  expect tab.texts(css("#date > *")) == ["Date", "16 July"]
}

test "a poor journey that Paris has tired of falls short in both money and astonishment" {
  tab = open_after(stale_journey(false))
  expect tab.texts(css("article h2")) == ["Tall Animal Delivered"]
  expect tab.texts(css(".short dt")) == ["Purse", "× Astonishment"]
}
