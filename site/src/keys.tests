import test_tabs { css, wait }
import ./helpers { start_on }

with test_tabs

test "the night stays paused while Escape is held down" {
  tab = start_on("pillow", "kite")
  tab.key_down("escape")
  wait(500ms)
  tab.key_repeat("escape")
  tab.key_up("escape")
  expect tab.is_visible("Keep dreaming")
  tab.press("escape")
  expect tab.count(css(".phase-dreaming")) == 1
}
