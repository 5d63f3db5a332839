import test_tabs { BrowserTab, css, role, wait }
import ./helpers {
  drawn, morning_after, play_until, reach_morning, sleep_on, start_monday, start_on,
}
import ./rules/things { Thing }

with test_tabs

fn named_in_story(tab: BrowserTab) -> List<Text> {
  told = tab.texts(css("article")).join(" ")
  Thing.all.filter(it => it != :pillow and told.contains(it.noun)).map(it => "{it.noun}").sorted()
}

test "the story names all that's still over the bed, and nothing that was swallowed" {
  set_time_limit(120s)
  tab = start_on("pillow", "staircase")
  tab.press("space")
  sleep_on(tab)

  // Seven of Monday's fourteen things were swallowed, and all five latecomers have arrived.
  expect drawn(tab, "eaten").size == 7 and drawn(tab, "thing").size == 7
  expect named_in_story(tab) == drawn(tab, "thing") and tab.count(css("article li")) == 7
  for noun in drawn(tab, "eaten") { expect tab.count(css("article [data-figure='{noun}']")) == 0 }
  for noun in drawn(tab, "thing") { expect tab.count(css("article [data-figure='{noun}']")) == 1 }
  expect tab.count(css(".awake")) == 1
  expect not drawn(tab, "eaten").any(noun => named_in_story(tab).has(noun))
  expect tab.texts(css(".verdict span"))
    == ["Nightmares: 3 eaten, 3 left", "Treats: 4 kept, 4 lost"]
  expect tab.is_visible(role(:img, "0 of 5 stars")) and tab.count(css(".frown")) == 1
}

test "a late press doesn't skip the story, and the same dream can be tried again" {
  set_time_limit(120s)
  tab = start_on("balloon", "storm")
  opening = drawn(tab, "thing")
  tab.press("space")
  reach_morning(tab)
  expect tab.is_disabled("On to Tuesday") and tab.is_disabled("Dream it again")
  wait(1s)
  tab.press("space")
  tab.press("enter")
  expect tab.texts(css(".verdict span"))
    == ["Nightmares: 2 eaten, 4 left", "Treats: 8 kept, 0 lost"]
  expect tab.is_visible(role(:img, "1 of 5 stars")) and tab.count(css(".verdict .earned")) == 1

  tab.click("Dream it again")
  expect drawn(tab, "thing") == opening and drawn(tab, "eaten") == []
  expect tab.is_focused("Start Monday night")
}

test "giving up from the pause puts everything back" {
  tab = start_on("pillow", "staircase")
  tab.press("space")
  tab.press("escape")
  tab.click("Back to bedtime")
  expect tab.count(css(".thing")) == 9 and tab.count(css(".slurped")) == 0
  expect tab.is_visible("Start Monday night")
}

// Plays with Space alone, and bites any strand on a nightmare unless it shows a treat at stake.
fn play_carefully(tab: BrowserTab) {
  nightmares = Thing.all.filter(it => it.is_nightmare()).map(it => it.noun)
  while tab.count(css(".morning")) == 0 {
    if tab.count(css(".touched")) == 1 and tab.attribute(css("main"), "data-stakes") != "costly" {
      ends = ["data-from", "data-to"].map(end => tab.attribute(css(".touched"), end) else "")
      if ends.any(end => nightmares.has(end)) { tab.press("space") }
    }

    wait(500ms)
  }
}

test "Monday can be won with one key, and its story shared" {
  set_time_limit(4m)
  tab = start_on("balloon", "storm")
  play_carefully(tab)
  wait(1s)
  expect tab.texts(css(".verdict span"))
    == ["Nightmares: 6 eaten, 0 left", "Treats: 8 kept, 0 lost"]
  expect tab.is_visible(role(:img, "5 of 5 stars")) and tab.count(css(".frown")) == 0
  expect tab.is_visible("It was the best dream I ever had. Can I go back to sleep?")

  tab.click("Copy the story")
  copied = tab.copied() else panic("nothing was copied")
  expect tab.texts(css("article h1, article li, .ending")).all(part => copied.contains(part))
  expect copied.ends_with("/?night=monday&dream=2")
}

test "a night with no bite has the whole dream to tell, and earns nothing" {
  set_time_limit(120s)
  tab = morning_after("Monday", 2, [])
  expect tab.texts(css("article h1")) == ["The staircase and the bat"]
  expect tab.count(css("article li")) == 14
  expect tab.texts(css("article ol ~ *")) == ["I am never going to sleep again."]
  expect tab.texts(css(".verdict span"))
    == ["Nightmares: 0 eaten, 6 left", "Treats: 8 kept, 0 lost"]
  expect tab.is_visible(role(:img, "0 of 5 stars"))
  expect tab.texts(css(".verdict strong > *")) == ["0 points"]
}

test "a dream that's eaten whole leaves only the slurp to tell, and the belly shows the last nine" {
  set_time_limit(120s)
  tab = morning_after("Monday", 2, [100, 1200, 2300, 3400, 15_700, 25_400, 35_000, 44_700, 54_400])
  expect tab.texts(css(".verdict span"))
    == ["Nightmares: 6 eaten, 0 left", "Treats: 0 kept, 8 lost"]
  expect tab.texts(css(".points")) == ["3 points"]
  belly = List.filled_by(tab.count(css(".eaten")), at => {
    tab.attribute(css(":nth-child({at + 1} of .eaten)"), "data-thing") else panic("it has no name")
  })

  expect belly
    == ["snake", "cake", "spider", "kitten", "monster", "teapot", "bat", "clock", "sandcastle"]
  expect tab.texts(css("article h1")) == ["Nothing at all"]
  expect tab.texts(css("article li, article ol ~ *"))
    == ["At 1:10 I heard a little slurp.", "I didn’t dream of anything. It was very roomy."]
}

test "the morning's buttons are locked for just 0.9 seconds, after each night" {
  set_time_limit(120s)
  tab = start_monday(2)
  for _ in 0..2 {
    play_until(tab, 71_900)
    wait(100ms)
    buttons = ["On to Tuesday", "Dream it again", "Copy the story"]
    wait(899ms)
    expect buttons.all(button => tab.is_disabled(button))
    wait(2ms)
    expect buttons.all(button => tab.is_enabled(button))

    // The next night begins on a whole frame, as this one did.
    wait(99ms)
    tab.click("Dream it again")
    tab.click("Start Monday night")
  }
}
