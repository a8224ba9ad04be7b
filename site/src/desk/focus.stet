// A button loses the focus when its press disables or removes it. This gives it back.
import browser
import ../state

data Press { button: Element, is_by_keyboard: Bool }

var press: Press? = none

// What the player has gone to since the press.
var chosen: Element? = none

// Call this in a button's handler. Once any days that it takes have passed, the focus goes back to
// it, or else to the desk's open tab.
pub fn keep(click: PointerEvent) {
  button = document.active_element else return
  (@press, @chosen) = (Press { button, is_by_keyboard: click.click_count == 0 }, none)
}

task give_back {
  run while @press is not none

  document.on_pointerdown(event => @chosen = event.target?.as<Element>())
  document.on_focusin(event => {
    element = event.target?.as<Element>() else return

    // Stet hands the focus of a removed button to the panel round it, which is nobody's choice.
    is_handed_on = element.matches("[role=tabpanel]") and @press?.button.is_connected == false
    if not is_handed_on { @chosen = element }
  })

  await until not state.is_time_passing
  await next_draw()
  last = @press.take() else return
  if @chosen is some(element) and can_be_used(element) { return }
  place = if can_be_used(last.button) {
    last.button
  } else {
    document.query_selector("[role=tab][aria-selected=true]") else panic("a tab is always open")
  }

  // After a click or a tap, the player may have scrolled away to watch the map.
  place.focus(prevent_scroll: not last.is_by_keyboard)
}

fn can_be_used(element: Element) -> Bool {
  element.is_connected and not element.matches(":disabled")
}
