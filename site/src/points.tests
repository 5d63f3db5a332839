import test_tabs { BrowserTab, css, open_tab, wait }
import ./helpers {
  after_bites, bite_at, drawn, morning_after, play_until, sleep_on, start_monday, start_night,
  warned, wearing,
}

with test_tabs

// The total, and then any gain that shows in the picture.
fn points(tab: BrowserTab) -> List<Text> { tab.texts(css(".points")) + tab.texts(css(".gain")) }

test "a mouthful earns its size times itself, once, and the gain shows briefly" {
  tab = start_night("Monday", 1)
  expect points(tab) == ["0 points"]
  bite_at(tab, 9600)
  expect drawn(tab, "eaten") == ["snake", "spider"] and points(tab) == ["4 points", "+4"]
  bite_at(tab, 10_600)
  expect points(tab) == ["4 points", "+4"]
  play_until(tab, 11_200)
  expect points(tab) == ["4 points"]
}

test "loosening earns nothing, and nor does a mouthful with a treat in it" {
  (day, dream, times, eaten) =
    each(("Friday", 42, [5800, 7300], 0), ("Thursday", 8, [5500, 7000], 3))
  tab = start_night(day, dream)
  for time in times {
    bite_at(tab, time)
    expect points(tab) == ["0 points"]
  }

  expect drawn(tab, "eaten").size == eaten
}

test "a nightmare that hangs from its own knot is green, though its strand isn't a thread" {
  tab = start_night("Wednesday", 2)
  play_until(tab, 6000)
  expect warned(tab) == "bat–wardrobe tasty: A bite here would take the bat."
  expect tab.count(css(".touched.thread")) == 0
  tab.press("space")
  expect points(tab) == ["1 point", "+1"]
  expect ["clock", "monster", "wardrobe"].all(noun => wearing(tab, "1").has(noun))
}

test "points last through a pause and into the morning, and the next try starts from none" {
  set_time_limit(120s)
  tab = start_night("Wednesday", 2)
  expect wearing(tab, "1") == ["bat", "clock", "monster", "wardrobe"]
  bite_at(tab, 2700)
  expect points(tab) == ["16 points", "+16"] and tab.count(css(".tag")) == 0
  tab.press("escape")
  wait(5s)
  tab.click("Keep dreaming")
  play_until(tab, 5000)
  expect points(tab) == ["16 points"]
  sleep_on(tab)
  expect points(tab) == ["16 points"]
  tab.click("Dream it again")
  tab.click("Start Wednesday night")
  expect points(tab) == ["0 points"]
}

// A Monday's dream, and the times of its bites.
data Script { dream: Int, bites: List<Int> }

const three_and_14 = Script {
  dream: 22,
  bites: [9500, 11_500, 16_500, 18_000, 19_500, 24_000, 54_000, 56_000],
}

const five_and_8 = Script { dream: 1, bites: [2000, 6000, 7500, 34_000, 55_000] }
const five_and_14 = Script { dream: 19, bites: [2000, 12_000, 67_000] }
const sixteen = Script { dream: 98, bites: [3000, 7000] }

fn verdict(tab: BrowserTab) -> Text {
  "{tab.name_of(css(".verdict .stars"))}, {tab.texts(css(".verdict strong > *")).join(" ")}"
}

// Monday's best stars and points, as a tab that's at bedtime shows them.
fn mondays_best(tab: BrowserTab) -> (Int, List<Text>) {
  (tab.count(css(".week button:first-child .earned")), tab.texts(css(".week small")))
}

const old_diary = `{"entries": [{"day": "monday", "stars": 4}]}`

test "the best stars and the best points are each kept, from nights that reach morning" {
  set_time_limit(4m)
  home = open_tab("/")
  home.store(:local, "diary", old_diary)
  home.reload()
  home.hide()
  expect mondays_best(home) == (4, []) and home.is_visible("Monday, best 4 stars")

  for (script, said, stars) in [
    (three_and_14, "3 of 5 stars, 14 points A new best!", 4),
    (five_and_8, "5 of 5 stars, 8 points", 5),
    (five_and_14, "5 of 5 stars, 14 points", 5),
  ] {
    tab = morning_after("Monday", script.dream, script.bites)
    expect verdict(tab) == said
    tab.click("Dream it again")
    expect mondays_best(tab) == (stars, ["14 pts"]) and mondays_best(home) == (stars, ["14 pts"])
    tab.close()
  }

  tab = after_bites("Monday", sixteen.dream, sixteen.bites)
  expect points(tab)[0] == "16 points"
  tab.press("escape")
  tab.click("Back to bedtime")
  tab.reload()
  expect mondays_best(tab) == (5, ["14 pts"])
    and tab.is_visible("Monday, best 5 stars and 14 points")
}

test "a night is judged against what other tabs saved while it was played, and lowers nothing" {
  set_time_limit(4m)
  scripts = each([three_and_14, five_and_8], [five_and_8, three_and_14])
  tabs = scripts.map(script => start_monday(script.dream))
  for time in scripts.flat_map(script => copy script.bites).sorted() {
    for at, script in scripts {
      if script.bites.has(time) { bite_at(tabs[at], time) }
    }
  }

  sleep_on(tabs[1])
  expect tabs.map(tab => tab.is_visible("A new best!")) == [true, scripts[1] == three_and_14]
  expect mondays_best(open_tab("/")) == (5, ["14 pts"])
}

test "a tab from before there were points can save its stars, and the points stay" {
  set_time_limit(120s)
  tab = morning_after("Monday", sixteen.dream, sixteen.bites)
  tab.store(:local, "diary", old_diary)
  tab.reload()
  expect mondays_best(tab) == (4, ["16 pts"])
}
