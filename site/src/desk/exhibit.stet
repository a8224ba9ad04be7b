// Setting the admission fee and sending wagons, with a forecast of the crowd that they'd draw.
import ../plans
import ../rules/box_office { Price, usual_price }
import ../rules/crowd { Mood, Showing }
import ../rules/journey { Move }
import ../rules/outlook/warnings
import ../rules/publicity { newsworthy_crowd, witnesses }
import ../rules/talk
import ../rules/towns { Town }
import ../rules/wagons
import ../state
import ../words
import ./choice { Choice }
import ./move_button { MoveButton }

pub view Exhibit(town: Town) {
  live price = plans.price else usual_price(town)
  live wagons_to = plans.wagons_to
  live showing = state.journey.showing(town, @price, wagons_to: @wagons_to)

  <p id="audience">{describe_audience(town)}</p>
  if town != :paris {
    <Wagons from={town} price={@price} chosen={@wagons_to}/>
  }
  <div class="booth">
    <div>
      <h3>"What you’d keep at each price"</h3>
      <TakingsChart town={town} wagons_to={@wagons_to} price={@price}/>
      <input
        type="range"
        aria-label="Admission"
        aria-valuetext={words.sous(@price)}
        min="1"
        max={town.top_price}
        value={@price}
        on.input={plans.choose_price(value)}
      />
    </div>
    <dl id="forecast">
      <dt>"Admission"</dt><dd>{words.sous(@price)}</dd>
      <dt>"Crowd"</dt><dd>{@showing.crowd.with_commas()}</dd>
      if @showing.trip is some(trip) { <dt>"By wagon"</dt><dd>"{trip.passengers}"</dd> }
      <dt>"Mood"</dt>
      <dd class="mood-{@showing.mood.name}">
        if @showing.crowd == 0 { "–" } else { {@showing.mood.label} }
      </dd>
      <dt>"You keep"</dt>
      <dd class.loss={@showing.profit() < 0}>{words.francs(@showing.profit())}</dd>
    </dl>
  </div>
  if warnings.loss_to_showing(state.journey, @price, wagons_to: @wagons_to) is some(points) {
    <p><strong>{words.loss_in_paris(points)}</strong></p>
  }
  if warnings.days_late_after_showing(state.journey, @price, wagons_to: @wagons_to) is some(days) {
    <p><strong>"After this showing she’d be about {words.days(days)} late."</strong></p>
  }
  <MoveButton
    move={Move.showing(@price, @wagons_to)}
    label={if town == :paris { "Present her to Paris" } else { "Open the gates for a day" }}
    hint={consequence(@showing)}
    is_primary={@showing.crowd > 0}
  />
}

view Wagons(from: Town, price: Price, chosen: Town?) {
  <fieldset id="wagons">
    <legend><h3>"Send wagons to fetch a crowd"</h3></legend>
    <Choice
      group="wagons"
      label="No wagons"
      hint="Free"
      is_chosen={chosen is none}
      on.choose={plans.choose_wagons(none)}
    />
    for (to, cost) in wagons.on_offer(from) key to {
      is_too_dear = not state.journey.allows(:show_with_wagons(price, to))

      // Tab enters the group at the chosen tile, so disabling that one would shut out the keyboard.
      <Choice
        group="wagons"
        label={to.label}
        hint={if is_too_dear { "Can’t afford {words.francs(cost)}" } else { words.francs(cost) }}
        is_chosen={chosen == to}
        is_disabled={is_too_dear and chosen != to}
        on.choose={plans.choose_wagons(to)}
      />
    }
  </fieldset>
}

fn describe_audience(town: Town) -> Text {
  journey = state.journey
  heard = talk.in_town(journey.rumors, town, journey.hour())
  paid = journey.box_office.paid(town)
  var text = "{town.label} is {heard.excitement}% excited"
  text += ", and expects {words.expectation(heard.expects)}."
  if journey.is_raining() { text += " The rain will keep a third at home." }
  if paid > 0 {
    text += " {paid.with_commas()} have paid already, and won’t again."
  }

  text
}

fn consequence(showing: Showing) -> Text {
  empty = if showing.trip?.passengers == 0 { "The wagons would come back empty. " } else { "" }
  if showing.crowd == 0 { return "{empty}Nobody new would come at this price." }
  refunds = if showing.refunds > 0 {
    "They’ll take {words.francs(showing.refunds)} back. "
  } else {
    ""
  }

  if showing.town == :paris {
    return "{refunds}She has one debut, and it ends the journey."
  }

  news = if showing.crowd < newsworthy_crowd {
    "So few will make no news."
  } else {
    aftermath(showing.mood)
  }

  var posed = copy state.journey.giraffe
  posed.pose(showing.mood.strain)
  "{empty}{refunds}{news} Fatigue +{posed.fatigue - state.journey.giraffe.fatigue}."
}

fn aftermath(mood: Mood) -> Text {
  (courier, reach) = witnesses(mood) else return "They’ll shrug, and go home."
  news = if mood == :delighted { "Their praise" } else { courier.label }
  "{news} will go {words.stages(reach)} down every road."
}

// What each price would bring in, colored by the mood that it would cause. A loss hangs down.
view TakingsChart(town: Town, wagons_to: Town?, price: Price) {
  live showings = List.filled_by(town.top_price, i => {
    state.journey.showing(town, Price(i + 1), wagons_to: wagons_to)
  })

  live profits = @showings.map(showing => showing.profit())
  live deepest_loss = max(0, -(@profits.min() else 0))
  live span = max(1, max(0, @profits.max() else 0) + @deepest_loss)
  live baseline = 100 - 100 * @deepest_loss / @span

  <svg viewBox="0 0 {town.top_price * 10} 102" preserveAspectRatio="none" aria-hidden="true">
    for showing in @showings key showing.price {
      length = 100 * showing.profit().abs() / @span
      <rect
        class="mood-{showing.mood.name}"
        role="presentation"
        class.chosen={showing.price == price}
        x={showing.price * 10 - 9}
        y={if showing.profit() < 0 { @baseline } else { @baseline - length }}
        width="8"
        height={2 + length}
        on.click={plans.choose_price(showing.price)}
      />
    }
    if @deepest_loss > 0 { <path d="M0 {@baseline + 1}h{town.top_price * 10}"/> }
  </svg>
}
