// Planning her stops, with a list of when she'd come to each town and what she'd find there.
import fields
import icons { Icon }
import extra/data_table
import extra/sortable { Sortable }
import ../rules/almanac
import ../rules/itinerary { Showings, Stop, Waiting, most_showings, most_waiting }
import ../rules/journey { Journey }
import ../rules/outlook/dates { Arrival }
import ../rules/towns { Town }
import ../state
import ../words
import ./focus
import ./rain_note { RainNote }

pub view Itinerary() {
  <div class="plan">
    <section>
      <h3>"Stops"</h3>
      if state.journey.can_plan() {
        <Stops/>
      } else {
        <p class="note">"She’s on the road into Paris, so there can be no more stops."</p>
      }
    </section>
    <section><h3>"The towns ahead"</h3><Timetable/><RainNote/></section>
  </div>
}

view Stops() {
  live stops = state.journey.itinerary.stops

  <fieldset aria-label="Her stops" disabled={state.is_time_passing}>
    if @stops.is_empty() {
      <p class="note">"With no stops, she takes the shortest route to Paris."</p>
    } else {
      <Sortable
        class="stops"
        items={@stops}
        id={stop => stop.town}
        name={stop => "{stop.town.label}"}
        label="Stops"
        by_handle_only={true}
        on.move={state.plan(:move(value.id, value.before))}
      >
        view row(stop) { <StopRow stop={stop}/> }
      </Sortable>
    }
    <div class="row">
      <NewStop/>
      <button
        disabled={@stops.is_empty()}
        aria-label="Clear the stops"
        on.click={
          state.plan(:clear)
          focus.keep(event)
        }
      >
        "Clear"
      </button>
    </div>
  </fieldset>
}

view StopRow(stop: Stop) {
  name = stop.town.label

  <div class="stop">
    <b>{name}</b>
    <select
      aria-label="Waiting in {name}"
      value={Int(stop.waiting)}
      on.change={state.plan(:set_stay(Stop { ..stop, waiting: Waiting(value) }))}
    >
      for days in 0..=most_waiting {
        <option value="{days}">
          if days == 0 { "No waiting" } else { "Wait {words.days(days)}" }
        </option>
      }
    </select>
    <select
      aria-label="Showings in {name}"
      value={Int(stop.showings)}
      on.change={state.plan(:set_stay(Stop { ..stop, showings: Showings(value) }))}
    >
      for count in 0..=most_showings {
        <option value="{count}">{count.with_noun("showing", "showings")}</option>
      }
    </select>
    <button
      class="ghost icon"
      aria-label="Remove {name}"
      on.click={
        state.plan(:remove(stop.town))
        focus.keep(event)
      }
    >
      <Icon name={icons.x}/>
    </button>
  </div>
}

view NewStop() {
  var chosen: Town? = none
  live offered =
    Town.all.filter(town => state.journey.itinerary.can_add(town)).sorted_by(town => town.label)
  live town = @offered.first_where(other => other == @chosen) else @offered.first()

  if @town is some(town) {
    <select class="new" aria-label="New stop" value={town} on.change={@chosen = value}>
      for other in @offered { <option value={other.name}>{other.label}</option> }
    </select>
    <button
      class="primary"
      on.click={
        state.plan(:add(town))
        focus.keep(event)
      }
    >
      "Add the stop"
    </button>
  }
}

data Line { number: Int, arrival: Arrival, excitement: Int, astonishment: Int? }

Line is fields.Fields

fn lines_of(journey: Journey) -> List<Line> {
  var lines = List<Line>()
  for number, arrival in dates.timetable(journey) {
    lines.push(Line {
      number,
      arrival,
      excitement: arrival.excitement(journey.rumors),
      astonishment: arrival.astonishment(journey.rumors),
    })
  }

  lines
}

view Timetable() {
  live lines = lines_of(state.journey)
  live columns = [
    data_table.column("arrival.town", "Town", sortable: false),
    data_table.column("arrival.day", "Date", sortable: false),
    data_table.column("excitement", "She’d find it", sortable: false),
  ]

  // One page has them all, so the list scrolls with the window and not in a box of its own.
  live query = data_table.Query { page_size: @lines.size }
  live table = data_table.table(@lines, line => "{line.number}", @columns, @query)

  <data_table.Table table={@table} label="The towns ahead" cards={false} class="timetable">
    view cell(line, field) {
      arrival = line.arrival
      is_late = almanac.days_late(arrival.day) is not none
      match field {
        "arrival.town" => <b>{arrival.town.label}</b>
        "arrival.day" => <span class.late={is_late}>
          {almanac.date(arrival.day)}
          if is_late { ", late" }
        </span>
        else => <span>
          "{line.excitement}% excited"
          if arrival.opening_day > arrival.day {
            " " <i>"on {almanac.date(arrival.opening_day)}"</i>
          }
          if line.astonishment is some(points) { ", " <b>"{points}% astonished"</b> }
        </span>
      }
    }
  </data_table.Table>
}
