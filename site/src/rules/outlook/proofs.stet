// The proofs that compare one forecast with another, or with the move that it's for.
import ../box_office { Price }
import ../journey { Journey, Move }
import ../rumor { Rumor }
import ../towns { Town }
import ./dates { first_arrival, likely_arrival, rain_left_out_after, timetable }
import ./road_ahead { goes_hungry, stages_before_tiring }
import ./warnings { days_late_after_showing, loss_to_rumor, loss_to_showing }

// Two journeys that differ only in weather that isn't shown yet get the same forecasts.
pub proof fn no_forecast_gives_away_the_weather(one: Journey, other: Journey, town: Town) {
  require identical(one.foreseen(), other.foreseen())

  claim timetable(one) == timetable(other)
  claim if first_arrival(one, town) returns arrival { arrival == first_arrival(other, town) }
  claim likely_arrival(one, town) == likely_arrival(other, town)
  claim rain_left_out_after(one) == rain_left_out_after(other)
  claim stages_before_tiring(one, town) == stages_before_tiring(other, town)
  claim goes_hungry(one, town) == goes_hungry(other, town)
  claim every rumor: Rumor { loss_to_rumor(one, rumor) == loss_to_rumor(other, rumor) }
  claim every price: Price {
    every wagons_to: Town? {
      loss_to_showing(one, price, wagons_to: wagons_to)
        == loss_to_showing(other, price, wagons_to: wagons_to)
    }
  }

  claim every price: Price {
    every wagons_to: Town? {
      days_late_after_showing(one, price, wagons_to: wagons_to)
        == days_late_after_showing(other, price, wagons_to: wagons_to)
    }
  }
}

// For the proof below, this really makes a move, with the weather as it was shown that morning.
fn after(journey: Journey, move: Move) -> Journey? {
  var played = journey.foreseen()
  played.play(move) catch _ { return none }
  played
}

// Day 56 is 15 July.
pub proof fn no_showing_makes_her_late_unwarned(journey: Journey, price: Price, wagons_to: Town?) {
  claim if after(journey, Move.showing(price, wagons_to)) returns some(shown)
      and likely_arrival(shown, :paris) returns date
      and days_late_after_showing(journey, price, wagons_to: wagons_to) returns warning {
    if date > 56 and journey.town() != :paris { warning == date - 56 } else { warning is none }
  }

  if after(journey, Move.showing(price, wagons_to)) returns some(shown)
      and journey.foreseen_after_showing(price, wagons_to) returns some(forecast) {
    prove shown.day == journey.day + 1
    prove forecast.day == journey.day + 1
    prove identical(shown.almanac, forecast.almanac)

    // The forecast leaves her just as tired, and with the same stops, as the showing does.
    prove identical(shown.giraffe, forecast.giraffe)
    prove identical(shown.itinerary, forecast.itinerary)
    money_makes_no_difference(shown, forecast)
  }
}

proof fn money_makes_no_difference(one: Journey, other: Journey) {
  require one.day == other.day and identical(one.almanac, other.almanac)
  require identical(one.giraffe, other.giraffe) and identical(one.itinerary, other.itinerary)

  claim likely_arrival(one, :paris) == likely_arrival(other, :paris)
}
