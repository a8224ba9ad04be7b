// How the page words figures and events.
import ./rules/crowd { Mood, Showing }
import ./rules/giraffe { Lodging }
import ./rules/journey { Entry, Journey }
import ./rules/publicity { Commission }
import ./rules/rumor { Tale }
import ./rules/wagons { Trip }

pub fn francs(amount: Int) -> Text { "{amount.with_commas()} fr" }

pub fn stages(count: Int) -> Text { count.with_noun("stage", "stages") }

pub fn days(count: Int) -> Text { count.with_noun("day", "days") }

pub fn bales(count: Int) -> Text { count.with_noun("bale", "bales") }

pub fn sous(count: Int) -> Text { count.with_noun("sou", "sous") }

pub fn loss_in_paris(points: Int) -> Text {
  "Paris will lose about {points} points of astonishment."
}

pub table expectation(tale: Tale) -> Str {
  :plain     => "a giraffe"
  :tall      => "a giant"
  :monstrous => "a monster"
}

// A line for the accounts.
pub fn event(entry: Entry) -> Text {
  if entry.showing is some(showing) {
    trip = showing.trip else return showed(showing)
    return "{showed(showing)} {fetched(trip)}"
  }

  match entry.move {
    :show(_) | :show_with_wagons(_, _) => panic("a showing is always recorded with its crowd")
    :walk(to) => "Walked toward {to.label}."
    :rest(lodging) => rested(lodging)
    :buy_hay(count) => "Bought {bales(count)} of hay."
    :buy_coat => "Had a very long raincoat made."
    :hire(commission) => hired(commission)
  }
}

fn showed(showing: Showing) -> Text {
  if showing.crowd == 0 { return "Nobody in {showing.town.label} came." }
  paid = "{showing.crowd.with_commas()} paid {sous(showing.price)} in {showing.town.label}"
  match showing.mood {
    :delighted => "{paid}, and were delighted."
    :doubtful => "{paid}, and had expected more."
    :angry => "{paid}, and angrily took {francs(showing.refunds)} back."
    :rioting => "{paid}, then rioted and took {francs(showing.refunds)} back."
  }
}

fn fetched(trip: Trip) -> Text {
  if trip.passengers == 0 { return "The wagons came back empty from {trip.town.label}." }
  "By wagon, {trip.passengers} came from {trip.town.label}."
}

table rested(lodging: Lodging) -> Str {
  :field    => "Rested in a field."
  :stable   => "Rested at an inn, with her head in the hayloft."
  :orangery => "Rested among a marquis’s orange trees."
}

fn hired(commission: Commission) -> Text {
  tale = commission.tale.label.lower_ascii()
  match commission.medium {
    :peddler(bound_for) => "Sent a peddler to {bound_for.label} with {tale}."
    :peddler_on_route(_, bound_for) =>
      "Sent a peddler along her route to {bound_for.label} with {tale}."
    :handbills => "Printed {tale} on handbills."
    :gazette => "Ran {tale} in the gazette."
  }
}

pub fn latest_news(journey: Journey) -> Text {
  entry = journey.journal.last()
    else return "The Pasha of Egypt’s gift to the king has landed, with no money for the walk to Paris. "
      + "Marseille is at the gates, so begin by charging for a look."

  if journey.journal.size == 1 and journey.purse > 0 {
    return "{event(entry)} Now spread the word to the towns ahead, and buy hay before you travel."
  }

  news = if entry.move is :walk(_) and journey.town() is some(town) {
    "She has reached {town.label}."
  } else {
    event(entry)
  }

  if journey.giraffe.is_tired() { "{news} She’s tired, and has folded her legs." } else { news }
}

table remarks(mood: Mood) -> List<Text> {
  :delighted => ["Such eyelashes!", "She goes all the way up!", "Vive la girafe!", "Is she real, Papa?"]
  :doubtful  => ["I thought she’d be taller.", "It’s a sort of camel.", "Is that all of her?"]
  :angry     => ["We want our sous back!", "That’s a stretched cow!", "I shall write to the mayor!"]
  :rioting   => ["Swindlers!", "To the barricades!", "Seize the cash box!"]
}

// What's overheard in the crowd.
pub fn remark(showing: Showing) -> Text {
  choices = remarks(showing.mood)
  choices[Int(showing.town) % choices.size]
}
