// What a showing or a rumor would cost by the time she's in Paris, in days or in astonishment.
import ../almanac
import ../box_office { Price }
import ../journey { Journey }
import ../rumor { Rumor, hours_per_day }
import ../talk
import ../towns { Town }
import ./dates { likely_arrival }

// How far past 15 July her date for Paris would be once a showing is over, or none if she'd be in
// time. Her debut may run into 16 July, and that isn't late.
pub fn days_late_after_showing(journey: Journey, price: Price, wagons_to: Town? = none) -> Int? {
  shown = try journey.foreseen_after_showing(price, wagons_to)
  if shown.town() == :paris { return none }
  almanac.days_late(likely_arrival(shown, :paris))
}

// What this news alone will have cost in Paris by her date there, or none if she'd get there first.
pub fn loss_to_rumor(journey: Journey, rumor: Rumor) -> Int? {
  claim if result is some(points) { points <= journey.astonishment() }

  loss_by(likely_arrival(journey, :paris), rumor, journey.astonishment())
}

// The same for a showing, which makes one piece of news at most. She leaves later and more tired.
pub fn loss_to_showing(journey: Journey, price: Price, wagons_to: Town? = none) -> Int? {
  claim if result is some(points) { points <= journey.astonishment() }

  shown = try journey.foreseen_after_showing(price, wagons_to)
  news = try shown.news_since(journey).first()
  loss_by(likely_arrival(shown, :paris), news, journey.astonishment())
}

// Paris can't lose more astonishment than it has.
fn loss_by(day: Int, rumor: Rumor, astonishment: Int) -> Int? {
  spoiled = talk.spoiled_by(rumor, day * hours_per_day)
  if spoiled == 0 { none } else { min(spoiled, astonishment) }
}
