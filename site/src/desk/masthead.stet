// The title, the aim of the game, and how to play it.
import widgets/dialog
import ../art/poster { Poster }
import ../rules/almanac { forecast_days, last_day }
import ../rules/box_office { sous_per_franc }
import ../rules/giraffe { hardship, tired_at }
import ../rules/rumor { Tale }
import ../rules/talk { days_building, days_fading, staleness_per_day }
import ../rules/verdict { astonished_at, rich_at }
import ../rules/wagons
import ../state
import ../words

pub view Masthead() {
  var shows_help = false

  <header>
    <h1>"Word of the Giraffe"</h1>
    <div class="buttons">
      <button class="small" on.click={@shows_help = true}>"How to play"</button>
      <button class="small" on.click={await start_over()}>"Start over"</button>
    </div>
    <p>
      "Reach Paris by {almanac.date(last_day)}, and end with {words.francs(rich_at)} and the "
      "capital {astonished_at}% astonished."
    </p>
  </header>
  if @shows_help { <Help on.close={@shows_help = false}/> }
  <dialog.ConfirmDialog/>
}

fn start_over() {
  is_sure = await dialog.confirm(
    "Abandon this journey?",
    detail: "The next will have different weather, and the towns will have different tempers.",
    accept: "Abandon it",
    decline: "Keep walking",
    is_destructive: true,
  )
  if is_sure { abandon() }
}

pub fn abandon() { state.start_again() }

view Help(on.close) {
  <dialog.Dialog class="help" aria-label="Instructions" on.close={on.close()}>
    <h2 tabindex="-1" autofocus>"How to walk a giraffe to Paris"</h2>
    <div class="posters">
      for tale in Tale.all { <Poster tale={tale}/> }
    </div>
    <p>
      <b>"Send word ahead. "</b>
      "News goes only by road, at its courier’s pace. Once a town has heard, its excitement builds "
      "for {days_building} days and fades over {days_fading}. Different couriers add up, but two of "
      "a kind don’t. Pick a town on the map to see what she’d find there."
    </p>
    <p>
      <b>"Plan her route. "</b>
      "Add stops in the Itinerary tab or from a town’s card, and give each its days of waiting and "
      "its showings. The tab lists when she’d come to each town, and how excited she’d find it. "
      "Planning is free, the other dates follow it, and a peddler can go along her route."
    </p>
    <p>
      <b>"Leave days to spare. "</b>
      "Her dates count the rain in the {forecast_days} days of weather that Travel shows. Later rain "
      "isn’t counted, and may delay her."
    </p>
    <p>
      <b>"Charge for a look. "</b>
      "Nobody pays twice, though a second, cheaper day brings those who held back. There are "
      "{sous_per_franc} sous to the franc."
    </p>
    <p>
      <b>"Send wagons. "</b>
      "For {words.francs(wagons.cost_per_stage)} a stage, a showing can fetch up to {wagons.seats} "
      "people from a town that’s one road away, of {wagons.most_stages} stages at most. They pay "
      "the same price, and the whole crowd takes the worse of the two towns’ moods."
    </p>
    <p>
      <b>"Lie with care. "</b>
      "Taller tales bring bigger crowds and angrier ones, above all at high prices. An angry crowd "
      "takes money back, and its complaints outrun you."
    </p>
    <p>
      <b>"Look after her. "</b>
      "A day’s walk adds 2 fatigue, or 3 on a steep road. Going without hay adds {hardship} more, "
      "and so does rain without a coat. At {tired_at} she won’t walk until she has rested."
    </p>
    <p>
      <b>"Keep Paris guessing. "</b>
      "It has the biggest crowd of all, but each report that gets there spoils some of the surprise, "
      "and {staleness_per_day} points more for every day that she’s behind it."
    </p>
    <button class="primary" on.click={on.close()}>"To the road"</button>
  </dialog.Dialog>
}
