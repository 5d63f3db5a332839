import test_tabs { becomes_true, css, wait }
import ./helpers {
  await_snout, drawn_strands, middle_of, open_dream, open_on_touch_screen, open_quietly,
  point_at_strand, start_on, strand, touch_picture,
}
import ./pictures/curve { point }

with test_tabs

test "the firefly is under the pointer, and the snout goes straight to its strand" {
  set_time_limit(120s)
  tab = open_dream()
  tab.click("Start Monday night")
  tab.hover(css(".thing[data-thing=bat]"))
  wait(200ms)
  expect tab.count(css(".lured{strand("balloon", "bat")}")) == 1
  expect tab.bounding_box(css(".firefly"))
    .overlaps(tab.bounding_box(css(".thing[data-thing=bat] .bubble")))

  // It has set off toward the whale, so it has five strands to go along first, at 0.9 s each.
  expect becomes_true(350ms + 4600ms, () => tab.count(css(".touched.lured")) == 1)

  tab.point_at(css(".picture"), -600.0, -60.0)
  expect tab.count(css(".lured")) == 0
  tab.hover("Bite")
  expect tab.count(css(".firefly")) == 0
}

test "the arrow keys hop the firefly from strand to strand" {
  tab = start_on("pillow", "kite")
  tab.press("up")
  expect tab.count(css(".lured{strand("pillow", "whale")}")) == 1
  tab.press("right")
  expect tab.count(css(".lured{strand("pillow", "staircase")}")) == 1
  tab.press("up")
  expect tab.count(css(".lured{strand("staircase", "balloon")}")) == 1
  tab.press("down")
  tab.press("left")
  expect tab.count(css(".lured{strand("pillow", "whale")}")) == 1
}

test "a finger on the picture leaves the firefly there, and bites only with the button" {
  set_time_limit(120s)
  tab = open_on_touch_screen("/?dream=2")
  tab.tap("Start Monday night")
  wait(400ms)
  tab.tap(css(".picture"))
  expect tab.count(css(".firefly")) == 1 and tab.count(css(".strand")) == 11
  tab.tap("Bite")
  expect tab.count(css(".strand")) < 11
}

test "whichever strand the firefly is put on, it stays through the start and any change of size" {
  set_time_limit(120s)
  tab = open_on_touch_screen("/?dream=2")
  tab.resize(390, 800)
  (from, to) = each(("balloon", "bat"), ("storm", "clock"), ("whale", "kite"))
  touch_picture(tab, middle_of(tab, from, to))
  expect tab.count(css(".lured{strand(from, to)}")) == 1
  tab.tap("Start Monday night")
  for (wide, high) in [(390, 800), (800, 390), (320, 568), (1920, 1080)] {
    tab.resize(wide, high)
    wait(100ms)
    expect tab.count(css(".lured{strand(from, to)}")) == 1
  }
}

test "wherever a finger puts the firefly, on a strand or off it, a turn doesn't change its strand" {
  set_time_limit(120s)
  tab = open_on_touch_screen("/?night=friday&dream=42")

  // No time passes, so only the turn could change anything.
  tab.tap("Start Friday night")
  (held, turned) = each(((390, 664), (844, 390)), ((844, 390), (390, 664)))
  var seen = Set<List<(Text, Text)>>()
  for x in -300..=300 by 120 {
    for y in -650..=-250 by 100 {
      tab.resize(held.0, held.1)
      touch_picture(tab, point(F64(x), F64(y)))
      (chosen, drawn_in) = (drawn_strands(tab, "lured"), tab.attribute(css(".picture"), "viewBox"))
      tab.resize(turned.0, turned.1)
      expect tab.attribute(css(".picture"), "viewBox") != drawn_in
      expect drawn_strands(tab, "lured") == chosen
      seen.add(chosen)
    }
  }

  expect seen.size >= 8
}

test "the keyboard can do all that a mouse can with the firefly, at bedtime and at night" {
  set_time_limit(120s)
  tab = open_dream()
  if each(false, true) { tab.click("Start Monday night") }
  tab.press("up")
  tab.press("right")
  expect tab.count(css(".lured{strand("pillow", "staircase")}")) == 1
  expect becomes_true(4s, () => tab.count(css(".touched.lured")) == 1)
  tab.press("backspace")
  expect tab.count(css(".firefly, .lured")) == 0
}

test "Space and Enter start the night, with the firefly where the arrows left it" {
  tab = open_dream()
  tab.press("up")
  tab.press(each("space", "enter"))
  expect tab.count(css(".phase-dreaming .lured{strand("pillow", "whale")}")) == 1
}

test "the README's first night goes as it says, however long the player reads first" {
  set_time_limit(4m)
  tab = open_quietly("/?night=monday&dream=2")
  wait(each(0s, 5s, 12s))
  expect drawn_strands(tab, "thread").has(("balloon", "bat"))
  point_at_strand(tab, "balloon", "bat")
  await_snout(tab, "balloon", "bat")
  expect tab.attribute(css("main"), "data-stakes") == "tasty"
  wait(500ms)
  tab.press("enter")
  wait(1s)
  tab.press("space")
  expect tab.is_visible("Slurp! Down went the bat.") and tab.texts(css(".points")) == ["1 point"]
}
