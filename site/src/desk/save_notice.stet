// Says that the save couldn't be restored, or not all of it.
import ../state { Damage }
import ./focus

fn explain(damage: Damage) -> Text {
  may_differ = "so this journey may differ from the one that was played."
  match damage {
    :unreadable => "The saved journey can’t be read, so it hasn’t been restored. Playing on will replace the save."
    :left_out(1) => "1 move was left out of your save because the rules refuse it, {may_differ}"
    :left_out(moves) =>
      "{moves} moves were left out of your save because the rules refuse them, {may_differ}"
  }
}

pub view SaveNotice() {
  if state.notice is some(damage) {
    <div class="light" role="alert">
      <p>{explain(damage)}</p>
      <button
        class="small"
        on.click={
          state.dismiss_notice()
          focus.keep(event)
        }
      >
        "Dismiss"
      </button>
    </div>
  }
}
