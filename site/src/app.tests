import test_tabs { css, open_tab }

with test_tabs

test "the page draws Monday's opening dream" {
  tab = open_tab("/")
  expect tab.count(css(".thing")) == 7 and tab.count(css(".strand")) == 7
}
