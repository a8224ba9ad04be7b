// The player's choices, with a tab for each kind.
import widgets/tabs
import ../plans { Tab }
import ../rules/towns { Town }
import ../state
import ./exhibit { Exhibit }
import ./spread { Spread }
import ./travel { Travel }

fn is_open(tab: Tab, town: Town?) -> Bool {
  match tab {
    :exhibit => town is not none
    :spread => town is not none and town != :paris
    :travel => town != :paris
  }
}

pub view Desk() {
  town = state.journey.town()

  <div class="paper">
    <tabs.Tabs
      id="desk"
      aria-label="What to do"
      items={Tab.all}
      selected={plans.tab}
      disabled={Tab.all.filter(item => not is_open(item, town)).map(closed => Int(closed))}
      on.select={plans.turn_to(value)}
    >
      view label(item) { {item.label} }
    </tabs.Tabs>
    <tabs.Panel id="desk" class="panel">
      match plans.tab {
        :exhibit => if town is some(here) { <Exhibit key={here} town={here}/> }
        :spread => if plans.draft is some(draft) { <Spread draft={draft}/> }
        :travel => <Travel/>
      }
    </tabs.Panel>
  </div>
}
