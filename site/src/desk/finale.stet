// The newspaper's account of how the journey ended.
import ../rules/verdict { Outcome, Verdict, astonished_at, rich_at }
import ../state
import ../words
import ./focus

table headline(outcome: Outcome) -> Str {
  :triumph         => "Paris Goes Giraffe-Mad"
  :rich_but_stale  => "Giraffe Arrives at Last"
  :poor_but_famous => "A Marvel, and a Pauper"
  :forgotten       => "Tall Animal Delivered"
  :too_late        => "The King Sends Dragoons"
}

fn story(outcome: Outcome) -> Text {
  match outcome {
    :triumph => """
      She ate rose petals from the king’s hand. Ladies are wearing their hair so high that they
      must sit on the floors of their carriages, and her manager has bought a château.
      """
    :rich_but_stale => """
      Her manager is said to have made a fortune in the provinces. But Paris had heard all about
      her, and is now more interested in a whale.
      """
    :poor_but_famous => """
      The whole capital is astonished by her. Her manager, who might have made more of it on the
      way, was last seen asking for the coach fare home.
      """
    :forgotten => """
      The animal of which we have heard so much is now at the Jardin du Roi. The venture is not
      thought to have paid. See page four for the price of turnips.
      """
    :too_late => """
      His Majesty has waited eight weeks for his present, and will wait no longer. The giraffe has
      been collected, and so has the cash box.
      """
  }
}

pub view Finale(result: Verdict) {
  <article>
    <h3>"Le Moniteur Universel"</h3>
    <h2>{headline(result.outcome)}</h2>
    <p>{story(result.outcome)}</p>
    if result.outcome != :too_late { <Reckoning result={result}/> }
    <footer>
      <button
        disabled={state.is_time_passing}
        on.click={
          state.replay()
          focus.keep(event)
        }
      >
        "Watch the journey again"
      </button>
      <button
        class="primary"
        on.click={
          state.start_again()
          focus.keep(event)
        }
      >
        "Land another giraffe"
      </button>
    </footer>
  </article>
}

view Reckoning(result: Verdict) {
  <dl id="reckoning">
    <div class.short={result.purse < rich_at}>
      <dt>"Purse"</dt>
      <dd>{words.francs(result.purse)}</dd>
      <dd>"Goal: {words.francs(rich_at)}"</dd>
    </div>
    <div class.short={result.astonishment < astonished_at}>
      <dt>"× Astonishment"</dt>
      <dd>"{result.astonishment}%"</dd>
      <dd>"Goal: {astonished_at}%"</dd>
    </div>
    <div>
      <dt>"= Score"</dt>
      <dd>{result.score.with_commas()}</dd>
      <dd>"Your best: {max(result.score, state.best_score).with_commas()}"</dd>
    </div>
  </dl>
}
