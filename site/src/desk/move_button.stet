import ../rules/journey { Move }
import ../state
import ../words
import ./focus

// A button that makes a move. It shows the cost, and either the hint or why the move is refused.
pub view MoveButton(
  move: Move,
  label: Str,
  hint: Str,
  is_primary: Bool = false,
  is_on_route: Bool = false,
) {
  refusal = state.journey.refusal(move)
  cost = state.journey.cost(move)
  note = refusal?.reason else hint
  preface = if cost > 0 { "{cost} francs. " } else if is_on_route { "Her route. " } else { "" }

  <button
    class="move"
    class.primary={is_primary}
    aria-label={label}
    aria-description="{preface}{note}"
    disabled={refusal is not none or state.is_time_passing}
    on.click={
      state.play(move)
      focus.keep(event)
    }
  >
    <b>{label}</b>
    if cost > 0 { <span class="cost">{words.francs(cost)}</span> }
    if is_on_route { <span class="on-route">"Her route"</span> }
    <small>{note}</small>
  </button>
}
