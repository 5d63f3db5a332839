import test_tabs { BrowserTab, becomes_true, css, open_blank_tab, open_tab, wait }
import ./pictures/curve { Point, point }
import ./rules/things { Thing }

// Monday's dream number 2 opens like this.
//
//                                       bat
//                                        |
//     whale - pillow - staircase ---- balloon - storm - clock
//         \   /            |             |
//          kite        sandcastle --- teapot
pub fn open_dream() -> BrowserTab { open_quietly("/?dream=2") }

// Sound needs a real browser, where a whole night takes far longer to run.
pub fn open_quietly(address: Str) -> BrowserTab {
  tab = open_tab(address)
  tab.store(:local, "muted", "true")
  tab.set_frame_rate(10)
  tab
}

// A page sees a touch screen only if it's there before the page loads.
pub fn open_on_touch_screen(address: Str) -> BrowserTab {
  tab = open_blank_tab()
  tab.add_touch_screen()
  tab.store(:local, "muted", "true")
  tab.visit(address)
  tab.set_frame_rate(10)
  tab
}

pub fn strand(from: Str, to: Str) -> Text { "[data-from='{from}'][data-to='{to}']" }

pub fn await_snout(tab: BrowserTab, from: Str, to: Str) {
  expect becomes_true(30s, () => tab.count(css(".touched{strand(from, to)}")) == 1)
}

// Nothing grows before the night starts, so this gets to a strand with the web still as above.
pub fn start_on(from: Str, to: Str) -> BrowserTab {
  tab = open_dream()
  await_snout(tab, from, to)
  tab.click("Start Monday night")
  play_until(tab, 400)
  tab
}

// The things that are drawn with this class, in alphabetical order.
pub fn drawn(tab: BrowserTab, kind: Str) -> List<Text> {
  nouns = Thing.all.map(thing => "{thing.noun}")
  nouns.filter(noun => tab.count(css(".{kind}[data-thing='{noun}']")) > 0).sorted()
}

// The things that wear a mark with just this text, in alphabetical order.
pub fn wearing(tab: BrowserTab, text: Str) -> List<Text> {
  drawn(tab, "thing").filter(noun => tab.texts(css("[data-worn-by='{noun}']")) == ["{text}"])
}

pub fn caught(tab: BrowserTab) -> List<Text> {
  drawn(tab, "thing").filter(noun => tab.count(css("[data-worn-by='{noun}'] .padlock")) == 1)
}

// The two ends of each strand that's drawn with this class, in alphabetical order.
pub fn drawn_strands(tab: BrowserTab, kind: Str) -> List<(Text, Text)> {
  var found = List<(Text, Text)>()
  for place in 1..=tab.count(css(".{kind}")) {
    one = css(":nth-child({place} of .{kind})")
    from = tab.attribute(one, "data-from") else panic("a strand says where it's from")
    to = tab.attribute(one, "data-to") else panic("a strand says where it goes")
    found.push((from, to))
  }

  found.sorted()
}

// The four points of a strand's curve, which is drawn as "M start C handle handle end".
pub fn curve_points(tab: BrowserTab, selector: Str) -> List<Point> {
  path = tab.attribute(css(selector), "d") else panic("{selector} isn't drawn")
  numbers = path.split(' ').list().filter_map(word => word.to_float())
  List.filled_by(4, at => point(numbers[2 * at], numbers[2 * at + 1]))
}

// Halfway between a strand's ends.
pub fn middle_of(tab: BrowserTab, from: Str, to: Str) -> Point {
  points = curve_points(tab, ".strand{strand(from, to)}")
  points[0].toward(points[3], 0.5)
}

pub fn point_at_strand(tab: BrowserTab, from: Str, to: Str) {
  at = middle_of(tab, from, to)
  tab.point_at(css(".picture"), at.x, at.y)
}

pub fn touch_picture(tab: BrowserTab, at: Point) {
  tab.finger_down(css(".picture"), at.x, at.y)
  tab.finger_up()
}

// The lit strand, what's at stake on it, and the words below the picture.
pub fn warned(tab: BrowserTab) -> Text {
  lit = drawn_strands(tab, "touched").map(((from, to)) => [from, to].sorted().join("–")).join("")
  stakes = tab.attribute(css("main"), "data-stakes") else panic("the page has no stakes")
  "{lit} {stakes}: {tab.texts(css(".caption p")).join(" ")}".trim()
}

// The milliseconds since midnight, as the bar under the clock shows them.
pub fn night_time(tab: BrowserTab) -> Int {
  tab.attribute(css("progress"), "value")?.to_int() else panic("the bar has no value")
}

// Starts a night before the snout has moved.
pub fn start_night(day: Str, dream: Int) -> BrowserTab {
  tab = open_quietly("/?night={day.lower_ascii()}&dream={dream}")
  tab.click("Start {day} night")
  tab
}

pub fn start_monday(dream: Int) -> BrowserTab { start_night("Monday", dream) }

// Waits until the night's clock shows just this time, which has to fall on a frame.
pub fn play_until(tab: BrowserTab, time: Int) {
  for _ in 0..time / 100 + 10 {
    if night_time(tab) >= time { break }
    wait(100ms)
  }

  expect night_time(tab) == time
}

pub fn bite_at(tab: BrowserTab, time: Int) {
  play_until(tab, time)
  tab.press("space")
}

// Starts a night, and plays it up to the last of these bites.
pub fn after_bites(day: Str, dream: Int, times: [Int]) -> BrowserTab {
  tab = start_night(day, dream)
  for time in times { bite_at(tab, time) }
  tab
}

// Lets the rest of the night pass, and stops in the morning's first moment.
pub fn reach_morning(tab: BrowserTab) {
  wait(Duration.from_ms(72_000 - night_time(tab)))

  // The night may have had to stand still first, and its first frame takes no time.
  for _ in 0..6 {
    if tab.count(css(".morning")) == 0 { wait(100ms) }
  }

  expect tab.count(css(".morning")) == 1
}

// The same, but it goes on until the morning's buttons can be pressed.
pub fn sleep_on(tab: BrowserTab) {
  reach_morning(tab)
  wait(1s)
}

pub fn morning_after(day: Str, dream: Int, times: [Int]) -> BrowserTab {
  tab = after_bites(day, dream, times)
  sleep_on(tab)
  tab
}
