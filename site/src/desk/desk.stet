// The player's choices, with a tab for each kind.
import widgets/tabs
import ../rules/towns { Town }
import ./exhibit { Exhibit }
import ./travel { Travel }

table Tab | label: Str {
  exhibit | "Show her"
  travel  | "Travel"
}

fn Tab.is_open(self, town: Town?) -> Bool {
  match self {
    :exhibit => town is not none
    :travel => town != :paris
  }
}

// `town` is none on the road.
pub view Desk(town: Town?) {
  var tab = Tab.exhibit

  task start_afresh_in_each_place {
    restart on town

    @tab = if town is none { :travel } else { :exhibit }
  }

  <div class="paper">
    <tabs.Tabs
      id="desk"
      aria-label="What to do"
      items={Tab.all}
      selected={@tab}
      disabled={Tab.all.filter(item => not item.is_open(town)).map(closed => Int(closed))}
      on.select={@tab = value}
    >
      view label(item) { {item.label} }
    </tabs.Tabs>
    <tabs.Panel id="desk" class="panel">
      match @tab {
        :exhibit => if town is some(here) { <Exhibit key={here} town={here}/> }
        :travel => <Travel/>
      }
    </tabs.Panel>
  </div>
}
