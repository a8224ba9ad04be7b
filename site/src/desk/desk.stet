// The player's choices, with a tab for each kind.
import widgets/tabs
import ../plans { Tab }
import ../state
import ./accounts { Accounts }
import ./exhibit { Exhibit }
import ./finale { Finale }
import ./itinerary { Itinerary }
import ./spread { Spread }
import ./travel { Travel }

pub view Desk() {
  live offered = if state.verdict_shown is none {
    Tab.all.filter(tab => tab != :verdict)
  } else {
    plans.open_tabs
  }

  live closed = @offered.filter(tab => not plans.open_tabs.has(tab))

  <div class="paper">
    <tabs.Tabs
      id="desk"
      aria-label="What to do"
      items={@offered}
      selected={plans.tab}
      disabled={@closed.filter_map(tab => @offered.find(tab).map(index => Int(index)))}
      on.select={plans.turn_to(value)}
    >
      view label(tab) { {tab.label} }
    </tabs.Tabs>
    <tabs.Panel id="desk" class="panel">
      match plans.tab {
        :exhibit => if state.journey.town() is some(town) {
          // The key takes the focus off its controls when they come to be for another town or
          // journey, so that a key press meant for the old one can't set a price or open the gates.
          <Exhibit key={(state.seed, town)} town={town}/>
        }
        :spread => if plans.draft is some(draft) { <Spread draft={draft}/> }
        :travel => <Travel/>
        :itinerary => <Itinerary/>
        :accounts => <Accounts/>
        :verdict => if state.verdict_shown is some(verdict) { <Finale result={verdict}/> }
      }
    </tabs.Panel>
  </div>
}
