// A picture of the giraffe wherever she is, and a line about what has just happened.
import ../art/giraffe_figure { GiraffeFigure }
import ../art/people { Crowd, HayCart, Keeper }
import ../art/scenery { Hills, Poplars, Rain, Skyline }
import ../rules/box_office { usual_price }
import ../rules/crowd { Showing }
import ../rules/towns { Town }
import ../state
import ../words
import ./focus

pub view Scene() {
  <figure><Picture/><Caption/></figure>
}

view Picture() {
  live animal = state.journey.giraffe
  live is_raining = state.journey.is_raining()
  live is_walking = state.activity?.move is some(:walk(_))
  live is_lying = if state.activity is some(entry) {
    entry.move is :rest(_)
  } else {
    @animal.is_tired()
  }

  live town = if @is_walking { none } else { state.journey.town() }

  <svg
    viewBox="0 -176 700 200"
    preserveAspectRatio="xMidYMax slice"
    class.overcast={@is_raining}
    aria-hidden="true"
  >
    <Hills is_moving={@is_walking}/>
    if @town is some(town) { <Skyline town={town}/> } else { <Poplars is_moving={@is_walking}/> }
    <rect class="ground" x="-1" y="-14" width="702" height="40"/>
    <HayCart bales={@animal.hay}/>
    <g transform="translate(345 4)">
      <GiraffeFigure
        is_walking={@is_walking}
        is_lying={@is_lying}
        wears_coat={@is_raining and @animal.coat > 0}
      />
    </g>
    <Keeper/>
    if @town is some(town) { <Townsfolk town={town}/> }
    if @is_raining { <Rain/> }
  </svg>
}

// The crowd at today's or yesterday's showing, or else the one that's waiting at the gates.
view Townsfolk(town: Town) {
  live yesterday = state.journey.journal.last_where(entry => entry.move.takes_a_day())
  live showing: Showing? = if state.is_time_passing {
    state.activity?.showing
  } else {
    @yesterday?.showing
  }

  if @showing is some(showing) {
    <Crowd size={showing.crowd} mood={showing.mood}/>
    if showing.crowd > 0 {
      <path class="bubble" d="M432-112h190v30h-140l-14 22 1-22h-37z"/>
      <text x="527" y="-92">{words.remark(showing)}</text>
    }
  } else {
    <Crowd size={state.journey.showing(town, usual_price(town)).crowd} mood={none}/>
  }
}

view Caption() {
  <figcaption>
    <p role="status">{words.latest_news(state.journey)}</p>
    if state.is_time_passing {
      <button class="small" on.click={state.catch_up()}>"Skip ahead"</button>
    } else if state.can_take_back {
      <button
        class="small"
        on.click={
          state.take_back()
          focus.keep(event)
        }
      >
        "Take it back"
      </button>
    }
  </figcaption>
}
