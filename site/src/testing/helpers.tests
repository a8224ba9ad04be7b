// Opening the page, pressing its buttons and reading it back.
import json
import test_tabs { BrowserTab, css, open_blank_tab, wait }
import ../rules/game { Game }
import ../rules/journey { Journey, Move }
import ./journeys { moves_of, to_aix }

pub const open_gates = "Open the gates for a day"

pub fn open_save(text: Str) -> BrowserTab {
  tab = open_blank_tab()
  tab.store(:local, "game", text)
  tab.set_frame_rate(10)
  tab.visit("/")
  tab
}

pub fn open_game(game: Game) -> BrowserTab { open_save(json.encode(game)) }

// Opens the page on a game in which these moves have been made.
pub fn open_after(moves: [Move], seed: Int = 1827) -> BrowserTab {
  var game = Game { seed }
  for move in moves { game.play(move) }
  open_game(game)
}

// She's in Aix with 540 fr, and Toulon and 10 sous are chosen.
pub fn open_with_wagons_chosen() -> BrowserTab {
  tab = open_after(to_aix)
  tab.click("Toulon")
  tab.type("Admission", "10")
  tab
}

pub fn saved_game(tab: BrowserTab) -> Game {
  json.decode<Game>(tab.stored(:local, "game") else panic("nothing is saved"))
}

// Saves a game as another tab would. A tab that's frozen doesn't hear of that.
pub fn save_elsewhere(tab: BrowserTab, game: Game, is_heard: Bool = true) {
  tab.store(:local, "game", json.encode(game), is_heard: is_heard)
}

// Takes the page to this point of a journey.
pub fn jump_to(tab: BrowserTab, seed: Int, journey: Journey) {
  save_elsewhere(tab, Game { seed, moves: moves_of(journey), itinerary: journey.itinerary })
}

// Presses a button, and waits for as long as the longest walk takes.
pub fn spend_time(tab: BrowserTab, label: Str) {
  tab.click(label)
  wait(4s)
}

// The date, the purse, the hay, her fatigue and Paris's astonishment.
pub fn figures(tab: BrowserTab) -> List<Text> {
  tab.texts(css(":is(#date, #purse, #hay, #fatigue, #astonishment) dd"))
}

pub fn hint(tab: BrowserTab, label: Str) -> Text {
  tab.texts(css("[aria-label='{label}'] small")).join("")
}

// Sets the price, and reads the rest of the forecast.
pub fn forecast_at(tab: BrowserTab, price: Int) -> List<Text> {
  tab.type("Admission", "{price}")
  tab.texts(css("#forecast dd"))[1..]
}

pub fn wagons_listed(tab: BrowserTab) -> List<Text> { tab.texts(css("#wagons b")) }

pub fn paris_warnings(tab: BrowserTab) -> List<Text> {
  tab.texts(css(".panel strong")).filter(text => text.contains("Paris"))
}

pub fn late_warnings(tab: BrowserTab) -> List<Text> {
  tab.texts(css(".panel strong")).filter(text => text.contains("late"))
}

// Opens the Itinerary tab, and adds these towns.
pub fn add_stops(tab: BrowserTab, towns: [Str]) {
  tab.click("Itinerary")
  for town in towns {
    tab.type("New stop", town)
    tab.click("Add the stop")
  }
}

pub fn stops(tab: BrowserTab) -> List<Text> {
  tab.click("Itinerary")
  tab.texts(css(".stop b"))
}

// Each town ahead and her date there, and then what she'd find.
pub fn listed(tab: BrowserTab) -> List<(Text, Text)> {
  tab.click("Itinerary")
  tab.texts(css(".timetable td")).chunks(3).map(cells => ("{cells[0]} {cells[1]}", cells[2]))
}

pub fn listed_dates(tab: BrowserTab) -> List<Text> { listed(tab).map(line => line.0) }

pub fn progress(tab: BrowserTab) -> Text {
  tab.click("Travel")
  tab.texts(css(".progress")).join("")
}

// What Travel says of later rain, and then what the itinerary says.
pub fn rain_notes(tab: BrowserTab) -> List<Text> {
  ["Travel", "Itinerary"].map(name => {
    tab.click(name)
    tab.texts(css(".panel p")).filter(text => text.starts_with("Rain")).join("")
  })
}

pub fn card_date(tab: BrowserTab, town: Str) -> Text {
  tab.press_in("Look at {town}", "enter")
  tab.texts(css("text.arrival")).join("")
}
