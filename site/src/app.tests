import test_tabs { css, open_tab, wait }

with test_tabs

test "the page draws Monday's opening dream" {
  tab = open_tab("/")
  expect tab.count(css(".thing")) == 7 and tab.count(css(".strand")) == 7
}

test "the snout moves from strand to strand, and lights one at a time" {
  tab = open_tab("/?dream=1")
  first = tab.attribute(css(".touched"), "data-to")
  wait(1400ms)
  expect tab.count(css(".touched")) == 1 and tab.attribute(css(".touched"), "data-to") != first
}
