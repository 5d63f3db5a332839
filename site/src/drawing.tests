// These read the picture back, since it's all that a player has to go on.
import test_tabs { BrowserTab, css, wait }
import ./helpers { await_snout, drawn, open_dream, start_on, strand }

with test_tabs

// Where a group is drawn. Its transform begins "translate(X Y)".
fn spot(tab: BrowserTab, selector: Str) -> Text {
  transform = tab.attribute(css(selector), "transform") else panic("{selector} has no transform")
  (inside, _) = (transform.strip_prefix("translate(") else panic("it has another form")).cut(')')
  inside
}

fn place_of(tab: BrowserTab, noun: Str) -> Text { spot(tab, "[data-thing='{noun}']") }

fn distance(one: Str, other: Str) -> F64 {
  numbers = "{one} {other}".split(' ').list().map(it => it.to_float() else panic("not a number"))
  (numbers[0] - numbers[2]).hypot(numbers[1] - numbers[3])
}

test "a strand is drawn from one of its things to the other" {
  tab = open_dream()
  wait(1s)
  for (from, to) in [("balloon", "storm"), ("whale", "kite"), ("sandcastle", "teapot")] {
    line = tab.attribute(css(".strand{strand(from, to)}"), "d") else panic("it isn't drawn")
    expect line.starts_with("M {place_of(tab, from)} ") and line.ends_with(" {place_of(tab, to)}")
    expect tab.count(css("[data-thing='{to}'] [data-figure='{to}']")) == 1
  }
}

test "the nose goes out along the lit strand to a dead end, and comes back" {
  tab = open_dream()
  await_snout(tab, "balloon", "bat")
  var gaps = List<F64>()
  for _ in 0..5 {
    gaps.push(distance(spot(tab, ".nose"), place_of(tab, "bat")))
    wait(600ms)
  }

  length = distance(place_of(tab, "balloon"), place_of(tab, "bat"))
  expect gaps[0] > 0.8 * length and 0.4 * length < gaps[1] < 0.6 * length and gaps[2] < 0.2 * length
  expect gaps[2] < gaps[3] < gaps[4]
}

test "a newcomer is a faint bud until its strand holds, and the night wears on" {
  tab = start_on("pillow", "kite")
  expect drawn(tab, "bud") == []
  wait(4s)
  [newcomer] = drawn(tab, "bud") else panic("one thing buds at three seconds")
  expect not drawn(tab, "thing").has(newcomer)
    and tab.count(css(".wisp[data-to='{newcomer}']")) == 1
  wait(2s)
  expect drawn(tab, "bud") == [] and drawn(tab, "thing").has(newcomer)

  progress = tab.value(css("progress")).to_float() else panic("the bar has no value")
  expect 6200.0 <= progress <= 6500.0 and tab.attribute(css("progress"), "max") == "72000"
  expect tab.count(css(".awake")) == 0
}
