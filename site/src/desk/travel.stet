// Walking, resting and buying what she needs.
import icons { Icon }
import ../rules/almanac
import ../rules/giraffe { Bales, Lodging, cart_bales, coat_days, hardship }
import ../rules/outlook/dates
import ../rules/outlook/distances
import ../rules/outlook/road_ahead
import ../rules/roads
import ../rules/towns { Town }
import ../state
import ../words
import ./move_button { MoveButton }
import ./rain_note { RainNote }

pub view Travel() {
  <Weather/>
  <div class="choices">
    <section><h3>"Walk"</h3><Roads/></section>
    <section><h3>"Rest for a day"</h3><Lodgings/></section>
    if state.journey.town() is not none { <section><h3>"Buy"</h3><Market/></section> }
  </div>
  <div><Progress/><RainNote/></div>
}

view Weather() {
  today = state.journey.day

  <ol class="weather" aria-label="The weather ahead">
    for day in today..today + almanac.forecast_days {
      is_raining = state.journey.almanac.is_raining(day)
      <li class.rain={is_raining}>
        <span role="img" aria-label={if is_raining { "Rain" } else { "Fine" }}>
          <Icon name={if is_raining { icons.cloud_rain } else { icons.sun }}/>
        </span>
        if day == today { "Today" } else { {almanac.date(day)} }
      </li>
    }
  </ol>
}

view Roads() {
  live next = state.journey.route().first()?.hop.to

  for town in Town.all.sorted_by(other => other.y) {
    road = state.journey.giraffe.road_to(town) else continue
    <MoveButton
      move={:walk(town)}
      label="To {town.label}"
      hint={road_hint(town, road)}
      is_on_route={town == @next}
    />
  }
}

fn road_hint(to: Town, road: roads.Road) -> Text {
  journey = state.journey
  length = words.days(journey.giraffe.stages_left(road.stages))
  var hint = length + if road.is_steep { ", steep." } else { "." }
  if road_ahead.stages_before_tiring(journey, to) is some(stages) {
    hint += " She’ll tire after {stages}."
  }

  if road_ahead.goes_hungry(journey, to) { hint += " Not enough hay!" }
  hint
}

view Lodgings() {
  for lodging in Lodging.all {
    if lodging != :field and state.journey.town() is none { continue }
    <MoveButton move={:rest(lodging)} label={lodging.label} hint={rest_hint(lodging)}/>
  }
}

fn rest_hint(lodging: Lodging) -> Text {
  var rested = copy state.journey.giraffe
  rested.rest(lodging, state.journey.is_raining())
  "Fatigue {state.journey.giraffe.fatigue} → {rested.fatigue}"
}

view Market() {
  animal = state.journey.giraffe
  room = Bales(max(1, cart_bales - animal.hay))
  coat_hint = if animal.coat == 0 {
    "Lasts {coat_days} wet days. She has none."
  } else {
    "Hers has {words.days(animal.coat)} of rain left in it."
  }

  <MoveButton
    move={:buy_hay(1)}
    label="A bale of hay"
    hint="A day without adds {hardship} fatigue."
  />
  <MoveButton
    move={:buy_hay(room)}
    label="Fill the cart"
    hint="There’s room for {words.bales(room)}."
  />
  <MoveButton move={:buy_coat} label="A raincoat" hint={coat_hint}/>
}

view Progress() {
  arrival = dates.likely_arrival(state.journey, :paris)
  days_late = almanac.days_late(arrival)

  <p class="progress" class.late={days_late is not none}>
    "Paris is {words.stages(distances.stages_on_route(state.journey))} away. "
    if days_late is some(days) {
      "At her usual pace she’ll be {words.days(days)} late!"
    } else {
      "At her usual pace she’d be there about {almanac.date(arrival)}."
    }
  </p>
}
