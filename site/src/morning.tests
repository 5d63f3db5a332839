import test_tabs { BrowserTab, css, role, wait }
import ./helpers { drawn, start_on }
import ./rules/things { Thing }

with test_tabs

fn named_in_story(tab: BrowserTab) -> List<Text> {
  told = tab.texts(css("article")).join(" ")
  Thing.all.filter(it => it != :pillow and told.contains(it.noun)).map(it => "{it.noun}").sorted()
}

test "the story names all that's still over the bed, and nothing that was swallowed" {
  set_time_limit(120s)
  tab = start_on("pillow", "staircase")
  tab.press("space")
  wait(73s)

  // Seven of Monday's fourteen things were swallowed, and all five latecomers have arrived.
  expect drawn(tab, "eaten").size == 7 and drawn(tab, "thing").size == 7
  expect named_in_story(tab) == drawn(tab, "thing") and tab.count(css("article li")) == 7
  expect not drawn(tab, "eaten").any(noun => named_in_story(tab).has(noun))
  expect tab.texts(css(".verdict span"))
    == ["Nightmares: 3 eaten, 3 left", "Treats: 4 kept, 4 lost"]
  expect tab.is_visible(role(:img, "0 of 5 stars")) and tab.count(css(".frown")) == 1
}

test "a late press doesn't skip the story, and the same dream can be tried again" {
  set_time_limit(120s)
  tab = start_on("balloon", "storm")
  opening = drawn(tab, "thing")
  tab.press("space")
  wait(73s)
  tab.press("space")
  tab.press("enter")
  expect tab.texts(css(".verdict span"))
    == ["Nightmares: 2 eaten, 4 left", "Treats: 8 kept, 0 lost"]
  expect tab.is_visible(role(:img, "1 of 5 stars")) and tab.count(css(".verdict .earned")) == 1

  tab.click("Dream it again")
  expect drawn(tab, "thing") == opening and drawn(tab, "eaten") == []
  expect tab.is_focused("Start Monday night")
}

test "giving up from the pause puts everything back" {
  tab = start_on("pillow", "staircase")
  tab.press("space")
  tab.press("escape")
  tab.click("Back to bedtime")
  expect tab.count(css(".thing")) == 9 and tab.count(css(".slurped")) == 0
  expect tab.is_visible("Start Monday night")
}
