// Every franc that has come in or gone out.
import fields
import extra/data_table
import ../rules/almanac
import ../rules/journey { Entry }
import ../state
import ../words

data Line { number: Int, day: Int, event: Text, francs: Int }
Line is fields.Fields

// The newest line comes first.
fn lines_of(journal: [Entry]) -> List<Line> {
  var lines = List<Line>()
  for entry in journal {
    line = Line {
      number: lines.size,
      day: entry.day,
      event: words.event(entry),
      francs: entry.francs,
    }

    if entry.showing?.trip is some(trip) {
      // The wagons are paid for before the gates open, so the showing's line is without their cost.
      lines.push(Line { ..line, event: "Sent wagons to {trip.town.label}.", francs: -trip.cost })
      lines.push(Line { ..line, number: lines.size, francs: entry.francs + trip.cost })
    } else if entry.francs != 0 {
      lines.push(line)
    }
  }

  lines.reversed()
}

pub view Accounts() {
  live lines = lines_of(state.journey.journal)
  live earned = @lines.sum(line => max(0, line.francs))
  live spent = @lines.sum(line => max(0, -line.francs))
  live columns = [
    data_table.column("day", "Date", width: 84),
    data_table.column("event", "What happened", sortable: false),
    data_table.column("francs", "Francs", width: 90, numeric: true),
  ]
  live table = data_table.table(@lines, line => "{line.number}", @columns, is_paged: false)

  <p id="totals">
    "You’ve taken {words.francs(@earned)} at the gates, and spent {words.francs(@spent)}."
  </p>
  <data_table.Table
    table={@table}
    label="Accounts"
    empty="The king sent no money."
    cards={false}
    class="ledger"
  >
    view cell(line, field) {
      match field {
        "day" => "{almanac.date(line.day)}"
        "event" => <span>{line.event}</span>
        else => <b class.spent={line.francs < 0}>{line.francs.with_commas()}</b>
      }
    }
  </data_table.Table>
}
