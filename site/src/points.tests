import test_tabs { BrowserTab, css, wait }
import ./helpers { drawn, play_until, start_night, warned, wearing }

with test_tabs

// The total, and then any gain that shows in the picture.
fn points(tab: BrowserTab) -> List<Text> { tab.texts(css(".points")) + tab.texts(css(".gain")) }

fn bite_at(tab: BrowserTab, time: Int) {
  play_until(tab, time)
  tab.press("space")
}

test "a mouthful earns its size times itself, once, and the gain shows briefly" {
  tab = start_night("Monday", 1)
  expect points(tab) == ["0 points"]
  bite_at(tab, 9600)
  expect drawn(tab, "eaten") == ["snake", "spider"] and points(tab) == ["4 points", "+4"]
  bite_at(tab, 10_600)
  expect points(tab) == ["4 points", "+4"]
  play_until(tab, 11_200)
  expect points(tab) == ["4 points"]
}

test "loosening earns nothing, and nor does a mouthful with a treat in it" {
  (day, dream, times, eaten) =
    each(("Friday", 42, [5800, 7300], 0), ("Thursday", 8, [5500, 7000], 3))
  tab = start_night(day, dream)
  for time in times {
    bite_at(tab, time)
    expect points(tab) == ["0 points"]
  }

  expect drawn(tab, "eaten").size == eaten
}

test "a nightmare that hangs from its own knot is green, though its strand isn't a thread" {
  tab = start_night("Wednesday", 2)
  play_until(tab, 6000)
  expect warned(tab) == "bat–wardrobe tasty: A bite here would take the bat."
  expect tab.count(css(".touched.thread")) == 0
  tab.press("space")
  expect points(tab) == ["1 point", "+1"]
  expect ["clock", "monster", "wardrobe"].all(noun => wearing(tab, "1").has(noun))
}

test "points last through a pause and into the morning, and the next try starts from none" {
  set_time_limit(120s)
  tab = start_night("Wednesday", 2)
  expect wearing(tab, "1") == ["bat", "clock", "monster", "wardrobe"]
  bite_at(tab, 2700)
  expect points(tab) == ["16 points", "+16"] and tab.count(css(".tag")) == 0
  tab.press("escape")
  wait(5s)
  tab.click("Keep dreaming")
  play_until(tab, 5000)
  expect points(tab) == ["16 points"]
  wait(69s)
  expect tab.count(css(".morning")) == 1 and points(tab) == ["16 points"]
  tab.click("Dream it again")
  tab.click("Start Wednesday night")
  expect points(tab) == ["0 points"]
}
