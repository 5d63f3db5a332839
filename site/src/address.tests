// Links: what they open, what a copied story gives, and when the address stops naming a dream.
import test_tabs { BrowserTab, css, open_tab, wait }
import ./helpers { drawn, drawn_strands, open_quietly, sleep_on }
import ./rules/night { Night }
import ./rules/week { Day }

with test_tabs

const broken = "That link is broken, so here's another dream."

data Opening { night: List<Text>, things: List<Text>, strands: List<(Text, Text)> }

fn opening(tab: BrowserTab) -> Opening {
  Opening {
    night: tab.texts(css("[aria-pressed=true]")),
    things: drawn(tab, "thing"),
    strands: drawn_strands(tab, "strand"),
  }
}

// Plays the night that's waiting, and opens its link in a friend's browser. Returns the link.
fn share_tonight(tab: BrowserTab) -> Text {
  played = opening(tab)
  tab.click(css(".panel .primary"))
  sleep_on(tab)
  tab.click("Copy the story")
  copied = tab.copied() else panic("nothing was copied")
  (_, some(query)) = copied.cut_text("/?") else panic("there's no link")
  expect tab.is_visible("Copied, with a link to this dream.")

  friend = open_tab("/?{query}", browser: "friend")
  expect opening(friend) == played and not played.strands.is_empty()
  friend.close()
  query
}

test "a link opens the dream that the address named" {
  set_time_limit(120s)

  // A JavaScript number would round this one.
  tab = open_quietly("/?night=friday&dream=9007199254740993")
  expect share_tonight(tab) == "night=friday&dream=9007199254740993"
}

test "a link opens a dream that the page drew for itself, on a visit and on the next night" {
  set_time_limit(4m)
  tab = open_quietly("/")
  first = share_tonight(tab)
  tab.click("On to Tuesday")
  second = share_tonight(tab)
  expect first.starts_with("night=monday&") and second.starts_with("night=tuesday&")
  expect first.cut('&').1 != second.cut('&').1
}

test "a link opens the dream that was chosen and tried again, and not the one in the address" {
  set_time_limit(120s)
  tab = open_quietly("/?night=monday&dream=2")
  tab.click("Thursday")
  chosen = opening(tab)
  tab.click("Start Thursday night")
  tab.click("Pause")
  tab.click("Back to bedtime")
  expect opening(tab) == chosen
  link = share_tonight(tab)
  expect link.starts_with("night=thursday&") and not link.ends_with("dream=2")
}

// People keep links, so a change to the weaver or the week that alters these breaks them.
test "the README's link always opens on the same web" {
  tab = open_quietly("/?night=friday&dream=42")
  expect drawn_strands(tab, "strand") == [
    ("balloon", "cake"), ("bat", "rabbit"), ("clock", "ghost"), ("clock", "rabbit"),
    ("ghost", "bat"), ("ghost", "wardrobe"), ("kite", "rocket"), ("paper boat", "clock"),
    ("pillow", "paper boat"), ("pillow", "staircase"), ("rabbit", "paper boat"),
    ("rocket", "staircase"), ("staircase", "balloon"), ("staircase", "kite"), ("wardrobe", "cake"),
  ]
}

test "each visit without a link draws another dream" {
  tab = open_quietly("/")
  first = opening(tab)
  tab.reload()
  expect opening(tab) != first
}

test "the address names a dream until it's left, and the history gets no longer" {
  set_time_limit(120s)
  tab = open_quietly("/?earlier")
  tab.visit("/?night=friday&dream=42")
  tab.set_frame_rate(10)
  tab.click("Start Friday night")
  sleep_on(tab)
  tab.click("Dream it again")
  expect tab.address() == "/?night=friday&dream=42"
  tab.click("Start Friday night")
  sleep_on(tab)
  tab.click("On to Saturday")
  expect tab.address() == "/" and tab.is_focused("Start Saturday night")
  tab.back()
  expect tab.address() == "/?earlier"
}

test "every way to a new dream takes just the night and the dream from the address" {
  set_time_limit(4m)
  link = "/?from=mio&night=sunday&daydream=1&dream=7&night=monday#top"
  tab = open_quietly("/?earlier")
  tab.visit(link)
  tab.set_frame_rate(10)
  linked = opening(tab)
  button = each("Monday", "Sunday", "Start a new week", "Dream it again", "Back to bedtime")
  if button is "Start a new week" | "Dream it again" {
    tab.click("Start Sunday night")
    sleep_on(tab)
  } else if button == "Back to bedtime" {
    tab.click("Start Sunday night")
    tab.click("Pause")
  }

  tab.click(button)
  expect tab.address() == if opening(tab) == linked { link } else { "/?from=mio&daydream=1#top" }
  tab.back()
  expect tab.address() == "/?earlier"
}

test "links that people have kept open on the same things as ever" {
  (link, things) = each(
    (
      "/?night=friday&dream=42",
      "staircase, paper boat, kite, clock, rocket, ghost, balloon, bat, rabbit, wardrobe, cake",
    ),
    (
      "/?night=friday&dream=-5",
      "paper boat, kitten, kite, ghost, balloon, wolf, rabbit, snake, rocket, spider, staircase",
    ),
    ("/?dream=42", "staircase, paper boat, kite, clock, rocket, storm, balloon, monster, rabbit"),
  )
  tab = open_quietly(link)
  expect tab.attribute(css(".picture"), "aria-label") == "The dream: pillow, {things}"
  expect not tab.is_visible(broken) and tab.address() == link
}

test "a link with only a night deals a new dream on each visit" {
  tab = open_quietly("/?night=friday")
  first = opening(tab)
  tab.reload()
  expect opening(tab) != first and opening(tab).night == ["Fri"] and first.night == ["Fri"]
}

test "a broken link says so once, and opens bedtime as with no link" {
  (link, left) =
    each(("/?night=friday&dream=42.", "/"), ("/?night=Friday&dream=42&from=chat", "/?from=chat"))
  tab = open_quietly(link)
  expect tab.is_visible(broken) and tab.is_visible("Start Monday night") and tab.address() == left
  tab.reload()
  expect not tab.is_visible(broken) and tab.address() == left
}

fn shows(tab: BrowserTab, day: Day, dream: Int) -> Bool {
  strands = Night(day, dream).web.strands.map(it => ("{it.from.noun}", "{it.to.noun}"))
  drawn_strands(tab, "strand") == strands.sorted()
}

// What a link may give for its night or its dream, and how that's read.
type Part<T> = absent | means(T) | unreadable

const nights: List<(Text, Part<Day>)> = [
  ("", :absent),
  ("&night=friday", :means(:friday)),
  ("&night=%73unday", :means(:sunday)),
  ("&night=friday&night=x", :means(:friday)),
  ("&night=Friday", :unreadable),
  ("&night=fri", :unreadable),
  ("&night=friday.", :unreadable),
  ("&night=", :unreadable),
  ("&night", :unreadable),
  ("&night=%FF", :unreadable),
]

const dreams: List<(Text, Part<Int>)> = [
  ("", :absent),
  ("&dream=42", :means(42)),
  ("&dream=-5", :means(-5)),
  ("&dream=-9223372036854775808", :means(Int.min_value())),
  ("&dream=%2B042", :means(42)),
  ("&dream=42&dream=x", :means(42)),
  ("&dream=42.", :unreadable),
  ("&dream=42%20", :unreadable),
  ("&dream=9223372036854775808", :unreadable),
  ("&dream=", :unreadable),
  ("&dream", :unreadable),
  ("&dream=%zz", :unreadable),
]

test "a link opens all that it names, or else says that it's broken and names nothing" {
  set_time_limit(4m)
  tab = open_quietly("/")

  // With no link, this player starts on Tuesday.
  tab.store(:local, "diary", `{"entries": [{"day": "monday", "stars": 3}]}`)
  (night_text, named_night) = each(nights)
  for (dream_text, named_dream) in dreams {
    link = "/?from=mio{night_text}{dream_text}#top"
    tab.visit("/")
    tab.visit(link)
    is_broken = named_night is :unreadable or named_dream is :unreadable
    day = if not is_broken and named_night is :means(it) { it } else { Day.tuesday }
    expect tab.is_visible("Start {day.title} night") and tab.is_visible(broken) == is_broken
    expect tab.address() == if is_broken { "/?from=mio#top" } else { link }
    if named_dream is :means(dream) { expect shows(tab, day, dream) == not is_broken }
  }
}

test "the word of a broken link stays until a night starts, and adds no step to the history" {
  tab = open_quietly("/?earlier")
  tab.visit("/?dream=soon")
  tab.set_frame_rate(1)
  wait(1m)
  expect tab.is_visible(broken)
  tab.click("Start Monday night")
  expect not tab.is_visible(broken)
  tab.click("Pause")
  tab.click("Back to bedtime")
  expect not tab.is_visible(broken)
  tab.back()
  expect tab.address() == "/?earlier"
}

test "the word of a broken link stays when another night is chosen" {
  tab = open_quietly("/?night=friday&dream=42.")
  tab.click("Thursday")
  expect tab.is_visible(broken)
  tab.click("Start Thursday night")
  expect not tab.is_visible(broken)
}
