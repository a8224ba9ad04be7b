// What her date for Paris leaves out. It goes wherever the desk gives that date.
import ../rules/almanac
import ../rules/outlook/dates
import ../state

pub view RainNote() {
  if dates.rain_left_out_after(state.journey) is some(day) {
    <p>"Rain after {almanac.date(day)} isn’t counted, and may delay her."</p>
  }
}
