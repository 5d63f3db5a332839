import test_tabs { BoundingBox, BrowserTab, css, open_tab, wait }
import ./helpers {
  bite_at, morning_after, open_quietly, play_until, reach_morning, sleep_on, start_night, wearing,
}

with test_tabs

fn is_within(box: BoundingBox, wide: Int, high: Int) -> Bool {
  box.x >= 0.0
    and box.x + box.width <= F64(wide)
    and box.y >= 0.0
    and box.y + box.height <= F64(high)
}

test "the whole game fits a phone either way up, and follows a change of size" {
  set_time_limit(120s)
  tab = open_tab("/?night=wednesday&dream=1")
  tab.set_frame_rate(10)
  tab.click("Start Wednesday night")
  for (wide, high) in [(320, 568), (844, 390), (1280, 800)] {
    tab.resize(wide, high)
    wait(200ms)
    expect not tab.overflows_horizontally(css("html"))
    for box in tab.bounding_boxes(css(".bite, header button, .thing .bubble > g")) {
      expect is_within(box, wide, high)
    }
  }
}

test "no notice covers a button or the warning at night, in a window of any shape" {
  set_time_limit(4m)
  tab = open_quietly("/?dream=2")
  tab.set_storage_full(true)
  tab.click("Start Monday night")
  sleep_on(tab)
  tab.click("Copy the story")
  tab.press_in("On to Tuesday", "enter")
  tab.press_in("Start Tuesday night", "enter")
  for (wide, high) in [(390, 800), (320, 568), (844, 390), (568, 320), (1280, 800)] {
    tab.resize(wide, high)
    wait(400ms)
    for notice in [css(".toast"), css("[role=alert]", showing: "couldn't be saved")] {
      box = tab.bounding_box(notice)
      expect is_within(box, wide, high)
      expect not tab.bounding_boxes(css(".bite, .caption, header button"))
        .any(it => it.overlaps(box))
    }
  }
}

// The title, the stars, the two counts, the points and the three buttons are on the screen, and
// uncovered.
fn expect_verdict_in_sight(tab: BrowserTab, wide: Int, high: Int) {
  boxes = tab.bounding_boxes(css(".morning :is(h1, .stars, .verdict span, .points, button)"))
  expect boxes.size == 8 and not boxes[0].overlaps(tab.bounding_box(css("footer")))
  for at, box in boxes {
    expect is_within(box, wide, high) and not boxes[..at].any(it => it.overlaps(box))
  }

  expect not tab.overflows_horizontally(css("html, .morning, .morning button"))
}

// Scrolls down the story and back, and counts the lines, with any slurp and the ending, that were
// seen whole.
fn count_readable(tab: BrowserTab, wide: Int, high: Int) -> Int {
  var seen = Set<Int>(), last_place: F64? = none
  loop {
    lines = tab.bounding_boxes(css("article li, .heard, .ending"))
    if lines[0].y == last_place { break }
    last_place = lines[0].y
    covers = tab.bounding_boxes(css(".picture, .morning h1, footer"))
    for at, line in lines {
      if is_within(line, wide, high) and not covers.any(it => it.overlaps(line)) { seen.add(at) }
    }

    tab.scroll_by(css(".verdict"), 0.0, F64(high) / 4.0)
  }

  tab.scroll_by(css(".verdict"), 0.0, -10_000.0)
  seen.size
}

test "on a phone, the morning shows how it went and how to go on, and all the story can be read" {
  set_time_limit(4m)
  (wide, high) = each((320, 568), (390, 664), (844, 390))
  tab = open_quietly("/?night=friday&dream=42")
  tab.resize(wide, high)
  tab.click("Start Friday night")
  reach_morning(tab)
  expect_verdict_in_sight(tab, wide, high)
  expect tab.count(css(".tag, .thread, .padlock")) == 0
  expect count_readable(tab, wide, high) == 16 + 1
}

test "on a phone, the biggest slurp scrolls with the story, and can be read" {
  set_time_limit(4m)
  (wide, high) = each((320, 568), (390, 664), (844, 390))
  tab = start_night("Wednesday", 2)
  tab.resize(wide, high)
  bite_at(tab, 2700)
  sleep_on(tab)
  expect_verdict_in_sight(tab, wide, high)
  expect count_readable(tab, wide, high) == 12 + 1 + 1

  tab.scroll_by(css(".verdict"), 0.0, 10_000.0)
  boxes = tab.bounding_boxes(css(".morning :is(.heard, .stars, .verdict span, .points, button)"))
  expect boxes.size == 8 and boxes.all(box => is_within(box, wide, high))
}

// Phones either way up, the least windows with the panel below the picture and beside it, and
// larger ones.
const windows: List<(Int, Int)> = [
  (320, 568), (360, 568), (430, 568), (653, 568), (654, 568), (568, 320), (568, 270), (667, 375),
  (932, 430), (768, 1024), (1280, 800),
]

test "with the longest titles and labels, the morning fits a window of any shape" {
  set_time_limit(4m)
  (address, longest) = each(
    ("/?night=sunday&dream=77", "The paper boat and the wardrobe"),
    ("/?night=tuesday&dream=1", "On to Wednesday"),
  )
  tab = open_quietly(address)

  // Bedtime is scrolled to its end, as it is to read the rules.
  tab.resize(320, 568)
  tab.scroll_by(css(".panel h1"), 0.0, 10_000.0)
  tab.press("enter")
  reach_morning(tab)
  expect tab.is_visible(longest)
  for (wide, high) in windows {
    tab.resize(wide, high)
    wait(100ms)
    expect_verdict_in_sight(tab, wide, high)
    expect count_readable(tab, wide, high) == tab.count(css(".thing")) + 1
  }
}

test "no notice covers the morning's stars, counts or buttons, in a window of any shape" {
  set_time_limit(4m)
  tab = open_quietly("/?dream=2")
  tab.set_storage_full(true)
  tab.click("Start Monday night")
  sleep_on(tab)
  tab.click("Copy the story")
  for (wide, high) in windows {
    tab.resize(wide, high)
    wait(300ms)
    for notice in [css(".toast"), css("[role=alert]", showing: "couldn't be saved")] {
      box = tab.bounding_box(notice)
      expect is_within(box, wide, high) and not box.overlaps(tab.bounding_box(css("footer")))
    }
  }
}

// Each number is whole, and no mark, control or word lies over a thing's picture or over each
// other.
fn expect_nothing_covered(tab: BrowserTab, wide: Int, high: Int) {
  figures = tab.bounding_boxes(css(".thing [data-figure]"))
  covers = tab.bounding_boxes(
    css(".picture :is(.tag, .padlock) rect, .clock, .score, header button, .caption, .bite")
  )
  for at, box in covers {
    expect is_within(box, wide, high) and not (figures + covers[..at]).any(it => it.overlaps(box))
  }

  tags = tab.bounding_boxes(css(".picture .tag rect"))
  for at, digits in tab.bounding_boxes(css(".picture .tag text")) {
    expect digits.height >= 13.0 and digits.width < tags[at].width
  }

  expect not tab.overflows_horizontally(css("html"))
}

test "on a phone, Start is in sight, and the numbers can be read and cover nothing" {
  set_time_limit(4m)
  phones = [(320, 568), (390, 664), (844, 390)]
  tab = open_quietly("/?night=friday&dream=42")
  for (wide, high) in phones {
    tab.resize(wide, high)
    expect is_within(tab.bounding_box("Start Friday night"), wide, high)
    expect_nothing_covered(tab, wide, high)
  }

  tab.press("enter")
  wait(30s)
  play_until(tab, 30_000)
  expect wearing(tab, "7").size == 6
  for (wide, high) in phones {
    tab.resize(wide, high)
    expect_nothing_covered(tab, wide, high)
  }

  expect tab.bounding_boxes(css(".thing .bubble > circle[stroke]")).all(it => it.width >= 38.0)
}

test "the word of a broken link is in sight and covers nothing, in a window of any shape" {
  set_time_limit(4m)
  tab = open_quietly("/?night=friday&dream=42.")
  for (wide, high) in windows {
    tab.resize(wide, high)
    words = tab.bounding_box(css("p", text: "That link is broken, so here's another dream."))
    expect is_within(words, wide, high)
    expect not tab.bounding_boxes(css("button, h1, .lead, li, .thing .bubble, .picture .tag"))
      .any(it => it.overlaps(words))
  }
}

test "the widest numbers and the longest warning fit a window of any shape" {
  set_time_limit(4m)
  (dream, time, left) = each(
    (21, 36_000, "7 nightmares hanging by 19 threads"),
    (162, 16_000, "the wardrobe and the sandcastle hanging by 3 threads"),
  )
  tab = start_night("Sunday", dream)
  wait(Duration.from_ms(time))
  play_until(tab, time)
  expect tab.is_visible("A bite here would leave {left}.")
  for (wide, high) in windows + [(380, 664)] {
    tab.resize(wide, high)
    expect_nothing_covered(tab, wide, high)
  }
}

test "a new best fits the morning in a window of any shape, with one notice if it can't be saved" {
  set_time_limit(4m)
  tab = start_night("Wednesday", 2)
  tab.set_storage_full(true)
  bite_at(tab, 2700)
  sleep_on(tab)
  expect tab.count(css("[role=alert]", showing: "couldn't be saved")) == 1
  for (wide, high) in windows {
    tab.resize(wide, high)
    expect_verdict_in_sight(tab, wide, high)
    expect is_within(tab.bounding_box(css("mark", text: "A new best!")), wide, high)
  }
}

test "on a laptop, the whole of bedtime is in sight, with best points showing" {
  set_time_limit(4m)
  tab = morning_after("Wednesday", 2, [2700])
  tab.click("Dream it again")
  expect tab.texts(css(".week small")) == ["16 pts"] and tab.count(css(".panel li")) == 6
  for (wide, high) in [(1280, 800), (1366, 768)] {
    tab.resize(wide, high)
    wait(100ms)
    parts = css(".panel :is(h1, .lead, button, .week p, li)")
    boxes = tab.bounding_boxes(parts)
    for at, box in boxes {
      expect is_within(box, wide, high) and not boxes[..at].any(it => it.overlaps(box))
    }

    // There's nothing to scroll to.
    tab.scroll_by(css(".panel h1"), 0.0, 10_000.0)
    expect tab.bounding_boxes(parts) == boxes
      and not tab.overflows_horizontally(css("html, .panel"))
  }
}
