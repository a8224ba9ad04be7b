// Composing a rumor, and paying someone to carry it.
import ../art/poster { Poster }
import ../plans { Carrier }
import ../rules/almanac
import ../rules/outlook/dates
import ../rules/outlook/warnings
import ../rules/publicity { Commission, Medium, handbill_reach }
import ../rules/rumor { Rumor, Tale, hours_per_day }
import ../rules/talk
import ../rules/towns { Town }
import ../state
import ../words
import ./choice { Choice }
import ./move_button { MoveButton }

pub view Spread(draft: Rumor) {
  live is_sent = state.journey.rumors.has(draft)

  <div class="press">
    <Poster tale={plans.tale}/>
    <div class="order">
      <Tales/>
      <Carriers/>
      <label class="destination">
        <span>
          if plans.carrier == :peddler { "Bound for" } else { "Look at" }
        </span>
        <select aria-label="Town" value={plans.town} on.change={plans.look_at(value)}>
          for town in Town.all.sorted_by(other => other.label) {
            <option value={town.name}>{town.label}</option>
          }
        </select>
      </label>
      if plans.carrier == :peddler and plans.peddler_on_route is some(peddler) {
        <Ways on_route={peddler}/>
      }
    </div>
  </div>
  <p id="effect">
    {timing(draft, plans.town)}
    if not @is_sent {
      {gain(draft, plans.town)}
      if warnings.loss_to_rumor(state.journey, draft) is some(points) {
        <strong>" {words.loss_in_paris(points)}"</strong>
      }
    }
  </p>
  <MoveButton
    move={:hire(plans.commission)}
    label={plans.carrier.order}
    hint={reach(plans.carrier)}
    is_primary={true}
  />
}

table tale_hint(tale: Tale) -> Str {
  :plain     => "Angers nobody"
  :tall      => "Risks grumbles"
  :monstrous => "Risks a riot"
}

view Tales() {
  <fieldset aria-label="What to say">
    for tale in Tale.all {
      <Choice
        group="tale"
        label={tale.label}
        hint={tale_hint(tale)}
        is_chosen={plans.tale == tale}
        on.choose={plans.choose_tale(tale)}
      />
    }
  </fieldset>
}

view Carriers() {
  <fieldset aria-label="Who carries it">
    for carrier in Carrier.all {
      peak = carrier.courier.loudness * plans.tale.pull / 100
      <Choice
        group="carrier"
        label={carrier.label}
        hint="Excites up to {peak}%"
        is_chosen={plans.carrier == carrier}
        on.choose={plans.choose_carrier(carrier)}
      />
    }
  </fieldset>
}

view Ways(on_route: Medium) {
  <fieldset class="ways" aria-label="Which way he goes">
    for i, way in [Medium.peddler(plans.town), on_route] key i {
      <Choice
        group="way"
        label={if way == on_route { "Along her route" } else { "By the shortest route" }}
        hint={words.francs(state.journey.cost(:hire(Commission { medium: way, tale: plans.tale })))}
        is_chosen={plans.commission.medium == way}
        on.choose={plans.choose_way(way == on_route)}
      />
    }
  </fieldset>
}

fn reach(carrier: Carrier) -> Text {
  speed = "at {hours_per_day / carrier.courier.pace} stages a day"
  match carrier {
    :peddler => "He tells each town on his way, {speed} to her one."
    :handbills => "They go {handbill_reach} stages down every road, {speed}."
    :gazette => "The mail takes it all over France, {speed}."
  }
}

fn timing(rumor: Rumor, town: Town) -> Text {
  hour = rumor.arrival(town) else return "This won’t reach {town.label}."
  (heard, keenest) = (hour / hours_per_day, talk.keenest_day(hour))
  "{town.label} hears on {almanac.date(heard)}, and is keenest about {almanac.date(keenest)}."
}

fn gain(rumor: Rumor, town: Town) -> Text {
  if rumor.arrival(town) is none { return "" }
  arrival = dates.first_arrival(state.journey, town)
  before = arrival.excitement(state.journey.rumors)
  after = arrival.excitement(state.journey.rumors + [rumor])
  change = if after == before { "either way" } else { "up from {before}%" }
  finding = "{almanac.date(arrival.opening_day)} she’d find it {after}% excited, {change}."
  if arrival.opening_day == arrival.day or state.journey.town() == town { return " On {finding}" }
  " She’d come on {almanac.date(arrival.day)} and wait, and on {finding}"
}
