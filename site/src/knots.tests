// What the page shows of the knots, in dreams that were worked out by hand.
import test_tabs { css, wait }
import ./helpers {
  caught, drawn, drawn_strands, open_quietly, play_until, start_night, warned, wearing,
}

with test_tabs

const fridays_four: List<Text> = ["bat", "clock", "ghost", "wardrobe"]

test "the numbers and the threads are there at bedtime, and gone in the morning" {
  set_time_limit(120s)
  tab = open_quietly("/?night=friday&dream=42")
  expect wearing(tab, "4") == fridays_four and tab.count(css(".picture .tag")) == 4
  expect drawn_strands(tab, "thread")
    == [("bat", "rabbit"), ("clock", "rabbit"), ("paper boat", "clock"), ("wardrobe", "cake")]

  tab.visit("/?night=wednesday&dream=7")
  tab.set_frame_rate(10)
  expect caught(tab) == ["balloon", "staircase"]
  tab.click("Start Wednesday night")
  play_until(tab, 71_900)
  expect tab.count(css(".tag")) > 0 and tab.count(css(".thread")) > 0
  wait(100ms)
  expect tab.count(css(".morning")) == 1 and tab.count(css(".tag, .thread, .padlock")) == 0
}

test "a faint strand counts once it holds, and a bud wears no number" {
  tab = start_night("Friday", 42)
  play_until(tab, 4400)
  expect drawn_strands(tab, "wisp").has(("cake", "ghost")) and wearing(tab, "4") == fridays_four
  play_until(tab, 4500)
  expect drawn_strands(tab, "thread").has(("cake", "ghost")) and wearing(tab, "5") == fridays_four
  play_until(tab, 5800)
  tab.press("space")
  expect wearing(tab, "4") == fridays_four and tab.count(css(".thread")) == 4
  expect drawn(tab, "bud") == ["spider"] and tab.count(css(".tag")) == 4
  play_until(tab, 6000)
  expect wearing(tab, "4") == ["bat", "clock", "ghost", "spider", "wardrobe"]
}

test "knots that are joined add up their threads" {
  tab = start_night("Monday", 1)
  expect wearing(tab, "1") == ["bat", "snake", "storm"]
  play_until(tab, 4500)
  expect wearing(tab, "2") == ["bat", "storm"] and wearing(tab, "1") == ["snake"]
  play_until(tab, 10_000)
  expect wearing(tab, "3") == ["bat", "snake", "spider", "storm"]
}

test "a caught treat wears a padlock and no number, until a strand that saves it holds" {
  tab = start_night("Wednesday", 7)
  play_until(tab, 4400)
  expect drawn_strands(tab, "wisp").has(("balloon", "kitten")) and wearing(tab, "1").has("storm")
  expect caught(tab) == ["balloon", "staircase"] and wearing(tab, "") == ["balloon", "staircase"]
  expect not drawn_strands(tab, "thread").has(("storm", "balloon"))
  play_until(tab, 4500)
  expect caught(tab) == [] and wearing(tab, "2").has("storm")
  expect drawn_strands(tab, "thread").has(("storm", "balloon"))
}

test "a thread that isn't the last is blue, and its bite says how many are left" {
  tab = start_night("Friday", 42)
  play_until(tab, 5800)
  expect warned(tab)
    == "cake–ghost loosening: A bite here would leave 4 nightmares hanging by 4 threads."
  tab.press("space")
  expect warned(tab) == "loosening: Snip! 4 threads to go."
  play_until(tab, 7300)
  expect warned(tab) == "bat–ghost nothing: A bite here would free nothing."
  tab.press("space")
  expect warned(tab) == "nothing: Snip! Nothing came loose."
}

test "the warning names a small knot's things" {
  tab = start_night("Monday", 1)
  play_until(tab, 9600)
  expect warned(tab).ends_with("tasty: A bite here would take the snake and the spider.")
  tab.press("space")
  play_until(tab, 11_000)
  expect warned(tab)
    == "bat–teapot loosening: A bite here would leave the bat and the storm hanging by 1 thread."
}

test "the last thread of a knot with caught treats is orange, and takes them too" {
  tab = start_night("Thursday", 8)
  expect wearing(tab, "2") == ["bat"] and caught(tab) == ["kite", "whale"]
  play_until(tab, 5500)
  expect warned(tab)
    == "bat–sandcastle loosening: "
      + "A bite here would leave 1 nightmare and 2 treats hanging by 1 thread."
  tab.press("space")
  expect warned(tab) == "loosening: Snip! 1 thread to go."
  play_until(tab, 7000)
  expect warned(tab) == "bat–teapot costly: A bite here would take 1 nightmare and 2 treats."
  tab.press("space")
  expect drawn(tab, "eaten") == ["bat", "kite", "whale"]
}
