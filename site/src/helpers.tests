import json
import test_tabs { BrowserTab, css, open_blank_tab, wait }
import ./rules/game { Game }
import ./rules/journey { Move }
import ./rules/publicity { Commission }

// After these, Marseille would be angry at a price of up to 7 sous, and would riot at 8.
pub const lying_to_marseille: List<Move> = [
  :show(12),
  :hire(Commission { medium: :handbills, tale: :monstrous }),
  :rest(:field),
  :rest(:field),
]

// These fill the cart and take her to Aix, with 540 fr.
pub const to_aix: List<Move> = [:show(8), :buy_hay(8), :walk(:aix)]

pub fn open_save(text: Str) -> BrowserTab {
  tab = open_blank_tab()
  tab.store(:local, "game", text)
  tab.set_frame_rate(10)
  tab.visit("/")
  tab
}

// Opens the page on a game in which these moves have been made.
pub fn open_after(moves: [Move], seed: Int = 1827) -> BrowserTab {
  var game = Game { seed }
  for move in moves { game.play(move) }
  open_save(json.encode(game))
}

// Presses a button, and waits for as long as the longest walk takes.
pub fn spend_time(tab: BrowserTab, label: Str) {
  tab.click(label)
  wait(4s)
}

// The date, the purse, the hay, her fatigue and Paris's astonishment.
pub fn figures(tab: BrowserTab) -> List<Text> {
  tab.texts(css(":is(#date, #purse, #hay, #fatigue, #astonishment) dd"))
}

pub fn hint(tab: BrowserTab, label: Str) -> Text {
  tab.texts(css("[aria-label='{label}'] small")).join("")
}

pub fn paris_warnings(tab: BrowserTab) -> List<Text> {
  tab.texts(css(".panel strong")).filter(text => text.contains("Paris"))
}

// Opens the Itinerary tab, and adds these towns.
pub fn add_stops(tab: BrowserTab, towns: [Str]) {
  tab.click("Itinerary")
  for town in towns {
    tab.type("New stop", town)
    tab.click("Add the stop")
  }
}

pub fn stops(tab: BrowserTab) -> List<Text> {
  tab.click("Itinerary")
  tab.texts(css(".stop b"))
}

// Each town ahead and her date there, and then what she'd find.
pub fn listed(tab: BrowserTab) -> List<(Text, Text)> {
  tab.click("Itinerary")
  tab.texts(css(".timetable td")).chunks(3).map(cells => ("{cells[0]} {cells[1]}", cells[2]))
}

pub fn listed_dates(tab: BrowserTab) -> List<Text> { listed(tab).map(line => line.0) }

pub fn progress(tab: BrowserTab) -> Text {
  tab.click("Travel")
  tab.texts(css(".progress")).join("")
}

pub fn card_date(tab: BrowserTab, town: Str) -> Text {
  tab.press_in("Look at {town}", "enter")
  tab.texts(css("text.arrival")).join("")
}
