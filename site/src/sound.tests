import test_tabs { open_tab, wait }
import ./helpers { await_snout, drawn }

with test_tabs

test "the sound stays off once it's turned off, and Space still bites after that" {
  set_time_limit(120s)
  tab = open_tab("/?dream=2")
  tab.set_frame_rate(10)
  await_snout(tab, "balloon", "bat")
  tab.click("Start Monday night")
  wait(400ms)
  tab.click("Turn sound off")
  tab.press("space")
  expect drawn(tab, "eaten") == ["bat"] and tab.is_visible("Turn sound on")

  tab.reload()
  tab.click("Start Monday night")
  expect tab.is_visible("Turn sound on")
  tab.press("m")
  expect tab.is_visible("Turn sound off")
}

test "a whole night plays with its sounds" {
  set_time_limit(4m)
  tab = open_tab("/?dream=2")
  tab.resize(390, 600)
  tab.set_frame_rate(10)
  tab.click("Start Monday night")
  for _ in 0..6 {
    wait(11s)
    tab.press("space")
  }

  wait(7s)
  expect tab.is_visible("On to Tuesday") and tab.browser_messages() == []
}
