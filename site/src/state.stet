// What the page remembers: the saved game, and a clock that lets each day be watched as it passes.
import storage
import ./rules/game { Game }
import ./rules/itinerary { Revision }
import ./rules/journey { Journey, Move }
import ./rules/rumor { hours_per_day }
import ./rules/verdict { judge }

const milliseconds_per_day = 800.0
const replay_speed = 2.0

// Everyone's first journey is the same one.
const first_seed = 1827

live saved = storage.slot("game", Game { seed: first_seed }, on.outside_change: follow_other_tab())
live latest = @saved.value.latest()
pub live seed = @saved.value.seed
pub live can_take_back = @saved.value.can_take_back()

// What kept a save from being restored.
pub type Damage = unreadable | left_out(moves: Int)

// Each move that the rules allow has a line in the journal.
live left_out = @saved.value.moves.size - @latest.journal.size

live damage: Damage? = if @saved.is_unreadable {
  :unreadable
} else if @left_out > 0 {
  :left_out(@left_out)
} else {
  none
}

var is_notice_dismissed = false
pub live notice = if @is_notice_dismissed { none } else { @damage }

pub fn dismiss_notice() { @is_notice_dismissed = true }

task report_new_damage {
  restart on @seed, @damage

  @is_notice_dismissed = false
}

// A move in another tab takes the notice down, as one in this tab does.
fn follow_other_tab() {
  catch_up()
  if not @saved.is_unreadable { dismiss_notice() }
}

live record = storage.slot("best score", 0)
pub live best_score = @record.value

// A move is saved at once, and then this runs through the days that it took. It's none when the
// page has caught up.
var clock: F64? = none

// A move changes the stops at once too, so this has them as they were until its first day is over.
var before_move: Journey? = none
live is_replaying = @before_move is none

pub live is_time_passing = @clock is not none
live time = @clock else F64(@latest.day)
live day = @time.floor().to_int_clamped(0, @latest.day)

// The journey as the page shows it, which is behind the saved one while time is passing.
pub live journey = if @is_time_passing and @before_move is some(before) and before.day == @day {
  before
} else {
  @saved.value.on_day(@day)
}

pub live hour = @time * F64(hours_per_day)
pub live part_of_day = @time - F64(@day)

// What she's spending the day on, while time is passing.
pub live activity =
  @latest.journal.first_where(entry => entry.day == @day and entry.move.takes_a_day())

live final_verdict = @latest.ending.map(ending => judge(ending, @latest.purse))

// The verdict is held back until the last day has been watched.
pub live verdict_shown = if @is_time_passing and not @is_replaying { none } else { @final_verdict }

// A tab can miss another's save, as when it's frozen. What the player chose was meant for the game
// on the screen, so it's then dropped, and the page shows the saved game instead.
fn change_game(make_change: pure fn(edit Game)) -> Bool {
  shown = copy @saved.value
  @saved.change(game => {
    if game != shown { return false }
    make_change(edit game)
    true
  })
}

pub fn play(move: Move) {
  if @is_time_passing { return }
  before = copy @journey
  if not change_game(game => game.play(move)) { return }
  dismiss_notice()
  if @final_verdict is some(verdict) { record_score(verdict.score) }
  if @latest.day > before.day { run_clock(before) }
}

pub fn plan(revision: Revision) {
  if not @is_time_passing { _ = change_game(game => game.plan(revision)) }
}

// Runs from before the latest move, or else replays the whole journey.
action run_clock(from: Journey?) {
  restart if running

  @before_move = from
  speed = if @is_replaying { replay_speed } else { 1.0 }

  var days = F64(from?.day else 0)
  @clock = days
  var last_frame = await Window.next_frame()
  while days < F64(@latest.day) {
    @clock = days
    now = await Window.next_frame()
    days += speed * (now - last_frame) / milliseconds_per_day
    last_frame = now
  }

  @clock = none
}

pub fn catch_up() {
  run_clock.stop()
  @clock = none
}

pub fn take_back() { _ = change_game(game => game.take_back()) }

fn record_score(score: Int) { @record.change(best => best = max(best, score)) }

pub fn replay() { run_clock(none) }

pub fn start_again() {
  catch_up()
  new_seed = Random.below(1_000_000_000)
  _ = change_game(game => game = Game { seed: new_seed })
}
