import test_tabs { css, open_tab, role }
import ./helpers { open_quietly, sleep_on, start_on }

with test_tabs

test "bedtime explains the numbers, blue, caught treats and points" {
  tab = open_quietly("/")
  expect tab.has_text(css(".panel ul"), each("number", "pink threads", "blue", "caught", "points"))
  expect tab.count(css(".panel .tag")) == 1 and tab.count(css(".panel .padlock")) == 1
}

test "a finished night is remembered, and the next visit starts on the night after" {
  set_time_limit(120s)
  tab = start_on("balloon", "storm")
  tab.press("space")
  sleep_on(tab)
  tab.click("On to Tuesday")
  expect tab.is_visible("Start Tuesday night")
    and tab.is_visible("Monday, best 1 star and 4 points")
  tab.visit("/")
  expect tab.is_visible("Start Tuesday night") and tab.count(css(".week .earned")) == 1
}

test "nights that end together in several tabs are all remembered, each at its best" {
  set_time_limit(4m)
  better = start_on("balloon", "storm")
  better.press("space")
  worse = open_quietly("/?night=monday&dream=2")
  worse.click("Start Monday night")
  other = open_quietly("/?night=friday")
  other.click("Start Friday night")
  sleep_on(other)
  expect better.is_visible(role(:img, "1 of 5 stars"))
  expect worse.is_visible(role(:img, "0 of 5 stars"))
  expect better.is_visible("A new best!") and not other.is_visible("A new best!")

  other.visit("/")
  expect other.is_visible("Monday, best 1 star and 4 points")
    and other.is_visible("Friday, best 0 stars")
  expect other.is_visible("Start Tuesday night")
}

test "any night can be chosen, and Sunday's dream is the biggest" {
  set_time_limit(120s)
  tab = open_quietly("/")
  tab.click("Sunday")
  expect tab.count(css(".thing")) == 13 and tab.texts(css("[aria-pressed=true]")) == ["Sun"]
  tab.click("Start Sunday night")
  sleep_on(tab)
  tab.click("Start a new week")
  expect tab.is_visible("Start Monday night") and tab.is_visible("Sunday, best 0 stars")
}

test "nonsense in storage is ignored" {
  tab = open_tab("/")
  tab.store(:local, "diary", `{"entries": [{"day": "monday", "stars": 99}]}`)
  tab.store(:local, "points", `{"bests": [["monday", 4], ["tuesday", -4]]}`)
  tab.reload()
  expect tab.is_visible("Start Monday night") and tab.count(css(".earned, .week small")) == 0
}
