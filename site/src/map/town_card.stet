// One town's prospects: who lives there, and how excited the news already sent will make them.
import ../desk/focus
import ../plans
import ../rules/almanac
import ../rules/crowd { Temper }
import ../rules/outlook/dates as outlook
import ../rules/rumor { Rumor, hours_per_day }
import ../rules/talk { Talk }
import ../rules/towns { Town }
import ../state
import ../words

table describe(temper: Temper) -> Str {
  :sober       => "they take things as they come."
  :curious     => "some will come unasked."
  :credulous   => "they’re slow to anger."
  :quarrelsome => "they’re quick to anger."
}

pub view TownCard() {
  town = plans.town
  temper = state.journey.almanac.temper(town)
  paid = state.journey.box_office.paid(town)

  <aside id="prospects" aria-label="Prospects">
    <div class="heading">
      <h2>{town.label}</h2>
      if town != :paris and state.verdict_shown is none and state.journey.can_plan() {
        <StopButton town={town}/>
      }
    </div>
    <p>
      if paid > 0 {
        "{paid.with_commas()} of {town.residents.with_commas()} residents have paid. "
      } else {
        "{town.residents.with_commas()} residents, who’d pay under {town.top_price} sous. "
      }
      "Hay is {words.francs(town.hay_price)}."
    </p>
    <p><b>"{temper.label}: "</b>{describe(temper)}</p>
    <ExcitementChart town={town}/>
  </aside>
}

view StopButton(town: Town) {
  position = state.journey.itinerary.position(town)

  <button
    class="small"
    disabled={position is not none or state.is_time_passing}
    on.click={
      state.plan(:add(town))
      focus.keep(event)
    }
  >
    if position is some(at) { "Stop {at + 1}" } else { "Add stop" }
  </button>
}

const chart_days = 18
const day_width = 14
const chart_width = chart_days * day_width
const baseline = 80

fn forecast(rumors: [Rumor], town: Town, today: Int) -> List<Talk> {
  List.filled_by(chart_days, ahead => talk.in_town(rumors, town, (today + ahead) * hours_per_day))
}

fn bar_height(excitement: Int) -> Int { excitement * 60 / 100 }

view ExcitementChart(town: Town) {
  live sent = forecast(state.journey.rumors, town, state.journey.day)
  live drafted =
    plans.draft.map(draft => forecast(state.journey.rumors + [draft], town, state.journey.day))
  live is_quiet = (@drafted else @sent).all(day => day.excitement == 0)

  last_date = almanac.date(state.journey.day + chart_days - 1)

  <svg
    viewBox="0 0 {chart_width} 96"
    role="img"
    aria-label="Excitement in {town.label}, day by day"
  >
    <path class="grid" d="M0 20h{chart_width}M0 50h{chart_width}M0 {baseline}h{chart_width}"/>
    if @drafted is some(days) { <g class="drafted"><Bars days={days}/></g> }
    <g class="sent"><Bars days={@sent}/></g>
    if outlook.can_go_to(state.journey, town) {
      <Arrival day={outlook.likely_arrival(state.journey, town)}/>
    }
    if @is_quiet {
      <text class="quiet" x={chart_width / 2} y="69" text-anchor="middle">
        "No excitement by {last_date}."
      </text>
    }
    <text x="0" y="93">"Today"</text>
    <text x={chart_width / 2} y="93" text-anchor="middle">"excitement, day by day"</text>
    <text x={chart_width} y="93" text-anchor="end">{last_date}</text>
  </svg>
}

view Bars(days: [Talk]) {
  for ahead, heard in days key ahead {
    height = bar_height(heard.excitement)
    <rect
      class="tone-{heard.expects.name}"
      x={ahead * day_width + 1}
      y={baseline - height}
      width={day_width - 2}
      height={height}
    />
  }
}

// A date that's past the chart's days is written at its end, with no mark.
view Arrival(day: Int) {
  ahead = day - state.journey.day
  x = min(ahead * day_width + day_width / 2, chart_width)
  is_on_left = ahead < chart_days / 2

  if ahead < chart_days { <path class="arrival" d="M{x} 4V{baseline}"/> }
  <text
    class="arrival"
    x={if is_on_left { x + 4 } else { x - 4 }}
    y="14"
    text-anchor={if is_on_left { "start" } else { "end" }}
  >
    if ahead == 0 { "She’s here" } else { "She’d come about {almanac.date(day)}" }
  </text>
}
