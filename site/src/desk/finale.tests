import test_tabs { BrowserTab, css, wait }
import ../helpers { figures, open_after, spend_time }

with test_tabs

fn hurry(tab: BrowserTab, label: Str) {
  tab.click(label)
  tab.click("Skip ahead")
}

fn walk_to(tab: BrowserTab, town: Str) {
  tab.click("Travel")
  if not tab.is_disabled("Fill the cart") { tab.click("Fill the cart") }
  while tab.is_visible("To {town}") {
    hurry(tab, if tab.is_disabled("To {town}") { "Open field" } else { "To {town}" })
  }
}

fn send_word_to(tab: BrowserTab, town: Str) {
  tab.click("Spread the word")
  tab.click("A tall tale")
  tab.click("Peddler")
  tab.type("Town", town)
  tab.click("Send the peddler")
  if town == "Aix" or town == "Valence" {
    tab.click("Handbills")
    tab.click("Print the handbills")
  }
}

// Goes up the Rhône and through Burgundy, showing her once in each town at the offered price.
fn play_through(tab: BrowserTab, buys_rumors: Bool) {
  for town in [
    "Aix", "Avignon", "Valence", "Lyon", "Chalon", "Dijon", "Auxerre", "Fontainebleau", "Paris",
  ] {
    hurry(tab, "Open the gates for a day")
    if buys_rumors { send_word_to(tab, town) }
    walk_to(tab, town)
  }

  expect tab.is_disabled("Travel") and tab.is_disabled("Spread the word")
  hurry(tab, "Present her to Paris")
}

// The figures were worked out apart from this program.
test "a peddler to each town, and two printings, are enough to win" {
  set_time_limit(120s)
  tab = open_after([])
  play_through(tab, true)
  expect tab.texts(css("#reckoning dt + dd")) == ["4,410 fr", "84%", "3,704"]
  tab.reload()
  expect tab.is_visible("Your best: 3,704")
  expect tab.is_visible("Paris Goes Giraffe-Mad")
}

test "without rumors she arrives poor, and a better score is kept" {
  set_time_limit(120s)
  tab = open_after([])
  tab.store(:local, "best score", "5000")
  play_through(tab, false)
  expect tab.is_visible("A Marvel, and a Pauper") and tab.is_visible("Your best: 5,000")
}

test "a late journey ends, can be watched again, and can be left in the middle of that" {
  tab = open_after(List.filled(55, :rest(:field)))
  tab.click("Travel")
  spend_time(tab, "Open field")
  expect tab.is_visible("The King Sends Dragoons") and not tab.is_visible("Travel")
  tab.click("Watch the journey again")
  wait(1.1s)
  expect figures(tab)[0] == "22 May"
  tab.click("Land another giraffe")
  wait(2s)
  expect figures(tab) == ["20 May", "0 fr", "3 bales", "0", "100%"]
  expect not tab.is_disabled("Open the gates for a day")
}
