import test_tabs { BrowserTab, css, wait }
import ./helpers { bite_at, drawn, morning_after, sleep_on, start_night }

with test_tabs

fn copied_story(tab: BrowserTab) -> Text {
  tab.click("Copy the story")
  tab.copied() else panic("nothing was copied")
}

// The page and the copied story both have just these sentences between the lines and the ending.
fn expect_heard(tab: BrowserTab, sentences: [Text]) {
  told = tab.texts(css("article li")) + sentences + tab.texts(css(".ending"))
  expect tab.texts(css("article li, article ol ~ *")) == told
  expect tab.count(css("article svg")) == tab.count(css("article li"))
  expect copied_story(tab).split_text("\n\n").list()[1] == told.join(" ")
}

const huge_slurp = "At 12:10 I heard a huge slurp, just behind the staircase."

test "Mio tells of the biggest slurp between her last line and the ending" {
  set_time_limit(120s)
  tab = morning_after("Wednesday", 2, [2700])
  expect tab.texts(css("article h1")) == ["The staircase and the wolf"]
  expect tab.count(css("article li")) == 12
  last_three: List<Text> = [
    "I went back to the cake, but there was a wolf in Grandma’s slippers.",
    huge_slurp,
    "I was quite brave, I think. Can we leave the light on tonight?",
  ]
  expect tab.texts(css("article li:last-child, article ol ~ *")) == last_three
  [title, told, link] = copied_story(tab).split_text("\n\n").list() else panic("it has three parts")
  expect title == "The staircase and the wolf" and told.ends_with(last_three.join(" "))
  expect link.ends_with("/?night=wednesday&dream=2")
}

// A night, the times of its bites, its points, and what Mio says of them.
data Case { day: Text, dream: Int, bites: List<Int>, points: Text, heard: Text }

fn case(day: Str, dream: Int, bites: [Int], points: Str, heard: Str) -> Case {
  Case { day, dream, bites, points, heard }
}

test "she gives the time, the size and the place of the first bite that earned the most" {
  set_time_limit(4m)
  night = each(
    case("Wednesday", 2, [2700, 17_500], "17 points", huge_slurp),
    case("Monday", 1, [1000], "1 point", "At 12:00 I heard a little slurp."),
    case(
      "Monday",
      1,
      [5300],
      "1 point",
      "At 12:20 I heard a little slurp, just behind the teapot.",
    ),
    case("Monday", 1, [1000, 5300], "2 points", "At 12:00 I heard a little slurp."),
    case(
      "Monday",
      1,
      [1000, 7600],
      "5 points",
      "At 12:30 I heard a big slurp, just behind the teapot.",
    ),
    case(
      "Wednesday",
      2,
      [6200, 8900],
      "10 points",
      "At 12:40 I heard a big slurp, just behind the staircase.",
    ),
    case(
      "Thursday",
      8,
      [5500, 7000, 18_600],
      "1 point",
      "At 1:30 I heard a little slurp, just behind the storm.",
    ),
  )
  tab = morning_after(night.day, night.dream, night.bites)
  expect tab.texts(css(".points")) == [night.points]
  expect_heard(tab, [night.heard])
}

test "she doesn't place it by a thing that was swallowed later" {
  set_time_limit(120s)

  // The spider hung from the snake.
  tab = morning_after("Monday", 1, [7000, 8500])
  expect drawn(tab, "eaten") == ["snake", "spider"]
  expect_heard(tab, ["At 12:30 I heard a little slurp."])
}

test "a pause doesn't change the time that she gives" {
  set_time_limit(120s)
  tab = start_night("Monday", 1)
  bite_at(tab, 1000)
  tab.press("escape")
  wait(10s)
  tab.click("Keep dreaming")
  bite_at(tab, 7600)
  sleep_on(tab)
  expect_heard(tab, ["At 12:30 I heard a big slurp, just behind the teapot."])
}

test "she hears nothing on a night with no points" {
  set_time_limit(120s)
  tab = morning_after("Thursday", 8, [5500, 7000])
  expect drawn(tab, "eaten") == ["bat", "kite", "whale"]
  expect_heard(tab, [])
}

test "each playing of a night starts afresh" {
  set_time_limit(4m)
  tab = start_night("Wednesday", 2)
  bite_at(tab, 2700)
  way_back = each("Dream it again", "Back to bedtime")
  if way_back == "Dream it again" {
    sleep_on(tab)
    expect_heard(tab, [huge_slurp])
  } else {
    tab.press("escape")
  }

  tab.click(way_back)
  tab.click("Start Wednesday night")
  sleep_on(tab)
  expect_heard(tab, [])
}
