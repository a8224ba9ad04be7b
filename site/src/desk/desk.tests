// Where the focus is after a button has been pressed.
import test_tabs { BrowserTab, css, wait }
import ../helpers { figures, open_after }

with test_tabs

fn is_on_open_tab(page: BrowserTab) -> Bool {
  page.is_focused(css("[role=tab][aria-selected=true]"))
}

test "a move's button has the focus again afterward, or else the open tab has" {
  page = open_after([])
  page.click("Travel")
  page.press_in("Open field", "enter")
  wait(1s)
  page.press("enter")
  wait(1s)
  expect figures(page)[0] == "22 May"
  page.press_in("To Aix", "enter")
  wait(1s)
  expect page.is_focused("Show her") and is_on_open_tab(page)
}
