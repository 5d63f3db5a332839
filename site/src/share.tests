import test_tabs { BrowserTab, css, open_tab, wait }
import ./helpers { drawn, drawn_strands, open_quietly }

with test_tabs

data Opening { night: List<Text>, things: List<Text>, strands: List<(Text, Text)> }

fn opening(tab: BrowserTab) -> Opening {
  Opening {
    night: tab.texts(css("[aria-pressed=true]")),
    things: drawn(tab, "thing"),
    strands: drawn_strands(tab, "strand"),
  }
}

fn sleep_through(tab: BrowserTab) {
  tab.click(css(".panel .primary"))
  wait(73s)
}

// Plays the night that's waiting, and opens its link in a friend's browser. Returns the link.
fn share_tonight(tab: BrowserTab) -> Text {
  played = opening(tab)
  sleep_through(tab)
  tab.click("Copy the story")
  copied = tab.copied() else panic("nothing was copied")
  (_, some(query)) = copied.cut_text("/?") else panic("there's no link")
  expect tab.is_visible("Copied, with a link to this dream.")

  friend = open_tab("/?{query}", browser: "friend")
  expect opening(friend) == played and not played.strands.is_empty()
  friend.close()
  query
}

test "a link opens the dream that the address named" {
  set_time_limit(120s)

  // A JavaScript number would round this one.
  tab = open_quietly("/?night=friday&dream=9007199254740993")
  expect share_tonight(tab) == "night=friday&dream=9007199254740993"
}

test "a link opens a dream that the page drew for itself, on a visit and on the next night" {
  set_time_limit(4m)
  tab = open_quietly("/")
  first = share_tonight(tab)
  tab.click("On to Tuesday")
  second = share_tonight(tab)
  expect first.starts_with("night=monday&") and second.starts_with("night=tuesday&")
  expect first.cut('&').1 != second.cut('&').1
}

test "a link opens the dream that was chosen and tried again, and not the one in the address" {
  set_time_limit(120s)
  tab = open_quietly("/?night=monday&dream=2")
  tab.click("Thursday")
  chosen = opening(tab)
  tab.click("Start Thursday night")
  tab.click("Pause")
  tab.click("Back to bedtime")
  expect opening(tab) == chosen
  link = share_tonight(tab)
  expect link.starts_with("night=thursday&") and not link.ends_with("dream=2")
}

// People keep links, so a change to the weaver or the week that alters these breaks them.
test "the README's link always opens on the same web" {
  tab = open_quietly("/?night=friday&dream=42")
  expect drawn_strands(tab, "strand") == [
    ("balloon", "cake"), ("bat", "rabbit"), ("clock", "ghost"), ("clock", "rabbit"),
    ("ghost", "bat"), ("ghost", "wardrobe"), ("kite", "rocket"), ("paper boat", "clock"),
    ("pillow", "paper boat"), ("pillow", "staircase"), ("rabbit", "paper boat"),
    ("rocket", "staircase"), ("staircase", "balloon"), ("staircase", "kite"), ("wardrobe", "cake"),
  ]
}

test "each visit without a link draws another dream" {
  tab = open_quietly("/")
  first = opening(tab)
  tab.reload()
  expect opening(tab) != first
}

test "the address names a dream until it's left, and the history gets no longer" {
  set_time_limit(120s)
  tab = open_quietly("/?earlier")
  tab.visit("/?night=friday&dream=42")
  tab.set_frame_rate(10)
  sleep_through(tab)
  wait(1s)
  tab.click("Dream it again")
  expect tab.address() == "/?night=friday&dream=42"
  sleep_through(tab)
  wait(1s)
  tab.click("On to Saturday")
  expect tab.address() == "/" and tab.is_focused("Start Saturday night")
  tab.back()
  expect tab.address() == "/?earlier"
}

test "every way to a new dream takes just the night and the dream from the address" {
  set_time_limit(4m)
  link = "/?from=mio&night=sunday&daydream=1&dream=7&night=monday#top"
  tab = open_quietly("/?earlier")
  tab.visit(link)
  tab.set_frame_rate(10)
  linked = opening(tab)
  button = each("Monday", "Sunday", "Start a new week", "Dream it again", "Back to bedtime")
  if button is "Start a new week" | "Dream it again" {
    sleep_through(tab)
    wait(1s)
  } else if button == "Back to bedtime" {
    tab.click("Start Sunday night")
    tab.click("Pause")
  }

  tab.click(button)
  expect tab.address() == if opening(tab) == linked { link } else { "/?from=mio&daydream=1#top" }
  tab.back()
  expect tab.address() == "/?earlier"
}

const broken = "That link is broken, so here's another dream."

test "a broken link says so once, and opens bedtime as with no link" {
  (link, left) =
    each(("/?night=friday&dream=42.", "/"), ("/?night=Friday&dream=42&from=chat", "/?from=chat"))
  tab = open_quietly(link)
  expect tab.is_visible(broken) and tab.is_visible("Start Monday night") and tab.address() == left
  tab.reload()
  expect not tab.is_visible(broken) and tab.address() == left
}
