// Setting the admission fee, with a forecast of the crowd that it would draw.
import ../rules/box_office { Price }
import ../rules/crowd { Mood, Showing }
import ../rules/outlook
import ../rules/publicity { newsworthy_crowd, witnesses }
import ../rules/talk
import ../rules/towns { Town }
import ../state
import ../words
import ./move_button { MoveButton }

pub view Exhibit(town: Town) {
  var price = Price(town.top_price / 2)
  live showing = state.journey.showing(town, @price)

  <p id="audience">{describe_audience(town)}</p>
  <div class="booth">
    <div>
      <h3>"What you’d keep at each price"</h3>
      <TakingsChart town={town} price={edit @price}/>
      <input
        type="range"
        aria-label="Admission"
        aria-valuetext={words.sous(@price)}
        min="1"
        max={town.top_price}
        value={edit @price}
      />
    </div>
    <dl id="forecast">
      <dt>"Admission"</dt><dd>{words.sous(@price)}</dd>
      <dt>"Crowd"</dt><dd>{@showing.crowd.with_commas()}</dd>
      <dt>"Mood"</dt>
      <dd class="mood-{@showing.mood.name}">
        if @showing.crowd == 0 { "–" } else { {@showing.mood.label} }
      </dd>
      <dt>"You keep"</dt><dd>{words.francs(@showing.profit())}</dd>
    </dl>
  </div>
  if outlook.loss_to_showing(state.journey, @price) is some(points) {
    <p><strong>{words.loss_in_paris(points)}</strong></p>
  }
  <MoveButton
    move={:show(@price)}
    label={if town == :paris { "Present her to Paris" } else { "Open the gates for a day" }}
    hint={consequence(@showing)}
    is_primary={@showing.crowd > 0}
  />
}

fn describe_audience(town: Town) -> Text {
  journey = state.journey
  heard = talk.in_town(journey.rumors, town, journey.hour())
  paid = journey.box_office.paid(town)
  var text = "{town.label} is {heard.excitement}% excited"
  text += ", and expects {words.expectation(heard.expects)}."
  if journey.is_raining() { text += " The rain will keep a third at home." }
  if paid > 0 {
    text += " {paid.with_commas()} have paid already, and won’t again."
  }

  text
}

fn consequence(showing: Showing) -> Text {
  if showing.crowd == 0 { return "Nobody new would come at this price." }
  refunds = if showing.refunds > 0 {
    "They’ll take {words.francs(showing.refunds)} back. "
  } else {
    ""
  }

  if showing.town == :paris {
    return "{refunds}She has one debut, and it ends the journey."
  }

  news = if showing.crowd < newsworthy_crowd {
    "So few will make no news."
  } else {
    aftermath(showing.mood)
  }

  var posed = copy state.journey.giraffe
  posed.pose(showing.mood.strain)
  "{refunds}{news} Fatigue +{posed.fatigue - state.journey.giraffe.fatigue}."
}

fn aftermath(mood: Mood) -> Text {
  (courier, reach) = witnesses(mood) else return "They’ll shrug, and go home."
  news = if mood == :delighted { "Their praise" } else { courier.label }
  "{news} will go {words.stages(reach)} down every road."
}

// What each price would bring in, colored by the mood that it would cause.
view TakingsChart(town: Town, edit price: Price) {
  live showings = List.filled_by(town.top_price, i => state.journey.showing(town, Price(i + 1)))
  live best = max(1, @showings.map(showing => showing.profit()).max() else 0)

  <svg viewBox="0 0 {town.top_price * 10} 102" preserveAspectRatio="none" aria-hidden="true">
    for showing in @showings key showing.price {
      height = 2 + 100 * showing.profit() / @best
      <rect
        class="mood-{showing.mood.name}"
        role="presentation"
        class.chosen={showing.price == @price}
        x={showing.price * 10 - 9}
        y={102 - height}
        width="8"
        height={height}
        on.click={@price = showing.price}
      />
    }
  </svg>
}
