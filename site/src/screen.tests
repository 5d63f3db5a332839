import test_tabs { css, open_tab, wait }
import ./helpers { open_quietly }

with test_tabs

test "the whole game fits a phone either way up, and follows a change of size" {
  set_time_limit(120s)
  tab = open_tab("/?night=wednesday&dream=1")
  tab.set_frame_rate(10)
  tab.click("Start Wednesday night")
  for (wide, high) in [(320, 568), (844, 390), (1280, 800)] {
    tab.resize(wide, high)
    wait(200ms)
    expect not tab.overflows_horizontally(css("html"))
    for box in tab.bounding_boxes(css(".bite, header button, .thing .bubble > g")) {
      expect box.x >= 0.0 and box.x + box.width <= F64(wide)
      expect box.y >= 0.0 and box.y + box.height <= F64(high)
    }
  }
}

test "on a phone, the notice that a story was copied doesn't cover the next night's Bite button" {
  set_time_limit(4m)
  tab = open_quietly("/?dream=2")
  tab.resize(390, 800)
  tab.click("Start Monday night")
  wait(74s)
  tab.click("Copy the story")
  tab.click("On to Tuesday")
  tab.click("Start Tuesday night")
  wait(400ms)
  expect not tab.bounding_box(css(".toast")).overlaps(tab.bounding_box("Bite"))
}
