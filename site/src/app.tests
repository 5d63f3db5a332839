import test_tabs { css, wait }
import ./helpers {
  await_snout, drawn, night_time, open_dream, play_until, start_monday, start_on, strand,
}

with test_tabs

test "at bedtime the snout wanders, but nothing grows and nothing can be bitten" {
  set_time_limit(120s)
  tab = open_dream()
  await_snout(tab, "storm", "clock")
  tab.click(css(".picture"))
  wait(10s)
  expect drawn(tab, "thing")
    == ["balloon", "bat", "clock", "kite", "sandcastle", "staircase", "storm", "teapot", "whale"]
  expect tab.count(css(".strand")) == 11 and tab.count(css(".wisp")) == 0
  expect tab.count(css(".touched")) == 1
}

test "each kind of press bites off a nightmare that hangs by one thread" {
  set_time_limit(120s)
  tab = start_on("balloon", "bat")
  expect drawn(tab, "hanging") == ["bat"] and tab.is_visible("A bite here would take the bat.")
  expect tab.attribute(css("main"), "data-stakes") == "tasty"
  match each("space", "enter", "button", "picture") {
    "button" => tab.click("Bite")
    "picture" => tab.click(css(".picture"))
    key => tab.press(key)
  }

  expect drawn(tab, "thing")
    == ["balloon", "clock", "kite", "sandcastle", "staircase", "storm", "teapot", "whale"]
  expect drawn(tab, "eaten") == ["bat"] and tab.count(css(".strand")) == 10
  expect tab.texts(css(".caption p")) == ["Slurp! Down went the bat."]
  expect tab.texts(css(".score span")) == ["1 nightmare eaten", "0 treats lost"]
}

test "a careless bite takes the treats too" {
  tab = start_on("pillow", "staircase")
  loose: List<Text> = ["balloon", "bat", "clock", "sandcastle", "staircase", "storm", "teapot"]
  expect drawn(tab, "hanging") == loose and tab.attribute(css("main"), "data-stakes") == "costly"
  tab.press("space")
  expect drawn(tab, "eaten") == loose and drawn(tab, "thing") == ["kite", "whale"]
  expect tab.is_visible("Oh no! Down went 3 nightmares and 4 treats.")
  expect tab.texts(css(".score span")) == ["3 nightmares eaten", "4 treats lost"]
  expect tab.count(css(".slurped")) == 7
  wait(1s)
  expect tab.count(css(".slurped")) == 0
}

test "a bite through a ring cuts that strand alone, and swallows nothing" {
  tab = start_on("pillow", "kite")
  expect drawn(tab, "hanging") == [] and tab.is_visible("A bite here would free nothing.")
  tab.press("space")
  expect tab.count(css(".strand")) == 10
    and tab.count(css(".strand{strand("pillow", "kite")}")) == 0
  expect tab.count(css(".thing")) == 9 and tab.is_visible("Snip! Nothing came loose.")
}

test "the Bite button is dimmed while the tapir chews" {
  tab = start_monday(1)
  play_until(tab, 1000)
  expect tab.count(css(".bite.busy")) == 0
  tab.press("space")
  for (time, dimmed) in [(1100, 1), (2000, 1), (2100, 0)] {
    play_until(tab, time)
    expect tab.count(css(".bite.busy")) == dimmed
  }
}

test "a double click bites only once" {
  tab = start_on("balloon", "bat")
  tab.double_click("Bite")
  wait(1200ms)
  expect tab.count(css(".strand")) == 10 and tab.count(css(".touched")) == 1
}

test "a key that's held down bites only once" {
  tab = start_on("balloon", "bat")
  key = each("space", "enter")
  tab.key_down(key)
  wait(1200ms)
  tab.key_repeat(key)
  tab.key_up(key)
  expect tab.count(css(".strand")) == 10 and tab.count(css(".touched")) == 1
}

test "a new strand is faint for three seconds, and then holds" {
  tab = start_on("pillow", "kite")
  wait(1200ms)
  from = tab.attribute(css(".wisp"), "data-from") else panic("nothing has sprouted")
  to = tab.attribute(css(".wisp"), "data-to") else panic("nothing has sprouted")
  wait(2700ms)
  expect tab.count(css(".wisp{strand(from, to)}")) == 1 and tab.count(css(".strand")) == 11
  wait(400ms)
  expect tab.count(css(".wisp{strand(from, to)}")) == 0
  expect tab.count(css(".strand{strand(from, to)}")) == 1 and tab.count(css(".strand")) == 12
}

test "the night keeps real time at any frame rate, but a long gap counts as a tenth of a second" {
  set_time_limit(120s)
  (rate, expected) = each((144, 2000), (60, 2000), (24, 2000), (2, 400))
  tab = start_on("pillow", "kite")
  tab.set_frame_rate(rate)

  // This gets to a half second on the tab's clock, since a wait that ends between frames adds one.
  wait(1100ms)
  before = night_time(tab)
  wait(2s)

  // Either reading may be up to a frame old.
  expect (night_time(tab) - before - expected).abs() <= min(1000 / rate + 1, 50)
}

test "the right mouse button doesn't bite" {
  set_time_limit(120s)
  tab = start_on("balloon", "bat")
  tab.right_click(each("Bite", css(".picture")))
  expect tab.count(css(".strand")) == 11
}

test "no run of random clicks and keys breaks the page" {
  set_time_limit(4m)
  tab = start_on("pillow", "kite")
  tab.run_random_steps(60)
  expect tab.count(css(".picture")) == 1
}
