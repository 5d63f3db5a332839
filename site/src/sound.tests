import test_tabs { open_tab, wait }
import ./helpers { await_snout, drawn, sleep_on, start_monday }

with test_tabs

test "the sound stays off once it's turned off, and Space still bites after that" {
  set_time_limit(120s)
  tab = open_tab("/?dream=2")
  tab.set_frame_rate(10)
  await_snout(tab, "balloon", "bat")
  tab.click("Start Monday night")
  wait(400ms)
  tab.click("Turn sound off")
  tab.press("space")
  expect drawn(tab, "eaten") == ["bat"] and tab.is_visible("Turn sound on")

  tab.reload()
  tab.click("Start Monday night")
  expect tab.is_visible("Turn sound on")
  tab.press("m")
  expect tab.is_visible("Turn sound off")
}

test "M switches the sound once for each press in a pause, and the night stays paused" {
  set_time_limit(120s)
  tab = start_monday(2)
  tab.press("escape")
  tab.key_down("m")
  tab.key_repeat("m")
  tab.key_up("m")
  expect tab.stored(:local, "muted") == "false" and tab.is_visible("Keep dreaming")
  tab.press("m")
  expect tab.stored(:local, "muted") == "true" and tab.is_visible("Keep dreaming")
}

test "a whole night plays with its sounds" {
  set_time_limit(4m)
  tab = open_tab("/?dream=2")
  tab.resize(390, 600)
  tab.set_frame_rate(10)
  tab.click("Start Monday night")
  for _ in 0..6 {
    wait(11s)
    tab.press("space")
  }

  sleep_on(tab)
  expect tab.is_visible("On to Tuesday") and tab.browser_messages() == []
}
