import test_tabs { css }
import ./testing/helpers { open_after, spend_time }

with test_tabs

test "the card moves on to the next city once she reaches the town that it showed" {
  page = open_after([])
  page.click("Look at Aix")
  expect page.texts(css("#prospects h2")) == ["Aix"]
  page.click("Travel")
  spend_time(page, "To Aix")
  expect page.texts(css("#prospects h2")) == ["Avignon"]
}

test "a new journey forgets the rumor that was being composed" {
  page = open_after([])
  page.click("Spread the word")
  for choice in ["Look at Nîmes", "Along her route", "A monstrous lie", "Gazette", "Look at Lyon"] {
    page.click(choice)
  }

  page.click("Start over")
  page.click("Abandon it")
  page.click("Spread the word")
  expect page.is_checked("The truth") and page.is_checked("Peddler")
  expect page.texts(css("#prospects h2")) == ["Avignon"]
  page.click("Look at Nîmes")
  expect page.is_checked("By the shortest route")
}

test "a rumor is only drawn in outline while it's being composed" {
  page = open_after([])
  page.click("Spread the word")
  expect page.count(css(".draft")) == 1 and page.count(css(".drafted")) == 1
  page.click("Travel")
  expect page.count(css(".draft")) == 0 and page.count(css(".drafted")) == 0
}
