import test_tabs { css, wait }
import ./helpers { start_on }

with test_tabs

test "the night stays paused while Escape is held down" {
  tab = start_on("pillow", "kite")
  tab.key_down("escape")
  wait(500ms)
  tab.key_repeat("escape")
  tab.key_up("escape")
  expect tab.is_visible("Keep dreaming")
  tab.press("escape")
  expect tab.count(css(".phase-dreaming")) == 1
}

test "a key that's held down does no more than its first press, at night or in a pause" {
  set_time_limit(4m)
  tab = start_on("balloon", "bat")
  if each(false, true) { tab.press("escape") }

  // With Caps Lock on, M is a capital.
  key = each("space", "enter", "escape", "m", "M")
  tab.key_down(key)
  wait(1200ms)
  for _ in 0..2 {
    before = tab.screen()
    tab.key_repeat(key)
    expect tab.screen() == before
  }
}

test "each key works at its first press, wherever the pointer or the focus rests" {
  set_time_limit(4m)
  tab = start_on("balloon", "bat")
  button = css(each(".bite", "header button:first-of-type", "header button:last-of-type"))
  if each(true, false) { tab.hover(button) } else { tab.focus(button) }
  wait(600ms)
  (key, outcome) = each(
    ("escape", ".phase-paused"),
    ("space", ".eaten"),
    ("up", ".firefly"),
    ("m", "[aria-label='Turn sound off']"),
  )
  expect tab.count(css(outcome)) == 0
  tab.press(key)
  expect tab.count(css(outcome)) == 1
}
