// What the page remembers: the saved game, and a clock that lets each day be watched as it passes.
import storage
import ./rules/game { Game }
import ./rules/journey { Move }
import ./rules/rumor { hours_per_day }

const milliseconds_per_day = 800.0

// Everyone's first journey is the same one.
const first_seed = 1827

live saved = storage.slot("game", Game { seed: first_seed }, on.outside_change: catch_up())
live latest = @saved.value.latest()

// A move is saved at once, and then this runs through the days that it took. It's none when the
// page has caught up.
var clock: F64? = none

pub live is_time_passing = @clock is not none
live time = @clock else F64(@latest.day)
live day = @time.floor().to_int_clamped(0, @latest.day)

// The journey as the page shows it, which is behind the saved one while time is passing.
pub live journey = @saved.value.on_day(@day)
pub live hour = @time * F64(hours_per_day)
pub live part_of_day = @time - F64(@day)

// What she's spending the day on, while time is passing.
pub live activity =
  @latest.journal.first_where(entry => entry.day == @day and entry.move.takes_a_day())

pub fn play(move: Move) {
  if @is_time_passing { return }
  today = @day
  @saved.change(game => game.play(move))
  if @latest.day > today { run_clock(today) }
}

action run_clock(from_day: Int) {
  restart if running

  var days = F64(from_day)
  @clock = days
  var last_frame = await Window.next_frame()
  while days < F64(@latest.day) {
    @clock = days
    now = await Window.next_frame()
    days += (now - last_frame) / milliseconds_per_day
    last_frame = now
  }

  @clock = none
}

pub fn catch_up() {
  run_clock.stop()
  @clock = none
}

pub live can_take_back = @saved.value.can_take_back()

pub fn take_back() { @saved.change(game => game.take_back()) }
