import test_tabs { css }
import ../helpers { open_after }

with test_tabs

test "the accounts list what was earned and spent, with the newest first" {
  tab = open_after([:show(8), :buy_coat, :walk(:aix), :buy_hay(2)])
  tab.click("Accounts")
  expect tab.texts(css("#totals")) == ["You’ve taken 700 fr at the gates, and spent 176 fr."]
  expect tab.texts(css("td b")) == ["-36", "-140", "700"]
  expect tab.texts(css("td"))[..2] == ["22 May", "Bought 2 bales of hay."]
}

test "empty accounts say why" {
  tab = open_after([])
  tab.click("Accounts")
  expect tab.is_visible("The king sent no money.")
}
