import test_tabs { css, open_tab, wait }
import ./helpers { open_quietly }

with test_tabs

test "the whole game fits a phone either way up, and follows a change of size" {
  set_time_limit(120s)
  tab = open_tab("/?night=wednesday&dream=1")
  tab.set_frame_rate(10)
  tab.click("Start Wednesday night")
  for (wide, high) in [(320, 568), (844, 390), (1280, 800)] {
    tab.resize(wide, high)
    wait(200ms)
    expect not tab.overflows_horizontally(css("html"))
    for box in tab.bounding_boxes(css(".bite, header button, .thing .bubble > g")) {
      expect box.x >= 0.0 and box.x + box.width <= F64(wide)
      expect box.y >= 0.0 and box.y + box.height <= F64(high)
    }
  }
}

test "no notice covers a button or the warning at night, in a window of any shape" {
  set_time_limit(4m)
  tab = open_quietly("/?dream=2")
  tab.set_storage_full(true)
  tab.click("Start Monday night")
  wait(74s)
  tab.click("Copy the story")
  tab.press_in("On to Tuesday", "enter")
  tab.press_in("Start Tuesday night", "enter")
  for (wide, high) in [(390, 800), (320, 568), (844, 390), (1280, 800)] {
    tab.resize(wide, high)
    wait(400ms)
    for notice in [css(".toast"), css("[role=alert]", showing: "couldn't be saved")] {
      box = tab.bounding_box(notice)
      expect box.x >= 0.0 and box.x + box.width <= F64(wide) and box.y >= 0.0
      expect not tab.bounding_boxes(css(".bite, .caption, header button"))
        .any(it => it.overlaps(box))
    }
  }
}
