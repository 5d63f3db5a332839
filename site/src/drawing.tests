// These read the picture back, since it's all that a player has to go on.
import test_tabs { BrowserTab, css, open_blank_tab, wait }
import ./helpers {
  await_snout, drawn, drawn_strands, night_time, open_dream, open_quietly, play_until, sleep_on,
  start_monday, start_on, strand,
}
import ./rules/knots
import ./rules/night { Night }
import ./rules/paths { Strand }
import ./rules/things { Thing }

with test_tabs

// Where a group is drawn. Its transform begins "translate(X Y)".
fn spot(tab: BrowserTab, selector: Str) -> Text {
  transform = tab.attribute(css(selector), "transform") else panic("{selector} has no transform")
  (inside, _) = (transform.strip_prefix("translate(") else panic("it has another form")).cut(')')
  inside
}

fn place_of(tab: BrowserTab, noun: Str) -> Text {
  spot(tab, if noun == "pillow" { "g:has(> .bow)" } else { "[data-thing='{noun}']" })
}

fn runs_between(tab: BrowserTab, selector: Str, from: Str, to: Str) -> Bool {
  line = tab.attribute(css(selector), "d") else panic("{selector} has no line")
  line.starts_with("M {place_of(tab, from)} ") and line.ends_with(" {place_of(tab, to)}")
}

fn distance(one: Str, other: Str) -> F64 {
  numbers = "{one} {other}".split(' ').list().map(it => it.to_float() else panic("not a number"))
  (numbers[0] - numbers[2]).hypot(numbers[1] - numbers[3])
}

test "a strand is drawn from one of its things to the other" {
  tab = open_dream()
  wait(1s)
  for (from, to) in [("balloon", "storm"), ("whale", "kite"), ("sandcastle", "teapot")] {
    line = tab.attribute(css(".strand{strand(from, to)}"), "d") else panic("it isn't drawn")
    expect line.starts_with("M {place_of(tab, from)} ") and line.ends_with(" {place_of(tab, to)}")
    expect tab.count(css("[data-thing='{to}'] [data-figure='{to}']")) == 1
  }
}

fn nouns(some_things: [Thing]) -> List<Text> { some_things.map(it => "{it.noun}").sorted() }

fn ends(strands: [Strand]) -> List<(Text, Text)> {
  strands.map(it => ("{it.from.noun}", "{it.to.noun}")).sorted()
}

test "as a night goes on, all that's in the web is drawn in its place, faint or not" {
  set_time_limit(120s)
  tab = open_quietly("/?night=sunday&dream=7")
  tab.click("Start Sunday night")
  var twin = Night(:sunday, 7), wisps_seen = Set<Strand>(), buds_seen = Set<Thing>()
  for _ in 0..10 {
    wait(2300ms)
    while twin.time < night_time(tab) { twin.advance(100, none) }
    wisps = twin.web.wisps.map(it => it.strand)
    expect drawn(tab, "thing") == nouns(twin.web.things[1..])
    expect drawn(tab, "bud") == nouns(twin.web.buds())
    expect drawn_strands(tab, "strand") == ends(twin.web.strands)
    expect drawn_strands(tab, "wisp") == ends(wisps)
    for (from, to) in ends(twin.web.strands) {
      expect runs_between(tab, ".strand{strand(from, to)}", from, to)
    }

    for (from, to) in ends(wisps) {
      for part in [".dots", ".tendril"] {
        selector = ".wisp{strand(from, to)} {part}"
        expect tab.is_visible(css(selector)) and runs_between(tab, selector, from, to)
      }
    }

    all_knots = knots.all_in(twin.web)
    expect drawn_strands(tab, "thread") == ends(all_knots.flat_map(it => copy it.threads))
    expect tab.count(css("[data-worn-by]")) == all_knots.sum(it => it.things.size)
    for knot in all_knots {
      for thing in knot.things {
        mark = "[data-worn-by='{thing.noun}']"
        expect spot(tab, mark) == place_of(tab, thing.noun)
        expect tab.texts(css(mark))
          == [if thing.is_nightmare() { "{knot.threads.size}" } else { "" }]
      }
    }

    for wisp in wisps { wisps_seen.add(wisp) }
    for bud in twin.web.buds() { buds_seen.add(bud) }
  }

  // There were faint strands to buds and to things, and most of them were far from the pillow.
  expect buds_seen.size >= 2 and wisps_seen.size >= buds_seen.size + 5
  expect wisps_seen.count(it => not it.touches(:pillow)) >= 5
}

test "a tendril creeps along a faint strand, and doesn't get to the end while it's faint" {
  tab = start_on("pillow", "kite")
  wait(1200ms)
  [(from, to)] = drawn_strands(tab, "wisp") else panic("one strand sprouts at 1.5 seconds")
  tendril = css(".wisp{strand(from, to)} .tendril")
  var dashes = List<Text>()
  for _ in 0..3 {
    dashes.push(tab.attribute(tendril, "stroke-dasharray") else "")
    expect tab.attribute(tendril, "pathLength") == "1"
    wait(1400ms)
  }

  expect dashes == ["0.220 1", "0.500 1", "0.780 1"]
}

test "a nightmare is drawn in gloom and a treat in a glow, and a screen reader is told of each" {
  tab = open_dream()
  for noun in drawn(tab, "thing") {
    halo = if noun is "bat" | "clock" | "storm" { "url(#gloom)" } else { "url(#glow)" }
    expect tab.count(css(".thing[data-thing='{noun}'] [fill='{halo}']")) == 1
    expect tab.name_of(css(".picture")).contains(noun)
  }

  expect tab.name_of(css(".picture")).split(',').list().size == 1 + 9
}

test "the nose goes out along the lit strand to a dead end, and comes back" {
  tab = open_dream()
  await_snout(tab, "balloon", "bat")
  var gaps = List<F64>()
  for _ in 0..5 {
    gaps.push(distance(spot(tab, ".nose"), place_of(tab, "bat")))
    wait(600ms)
  }

  length = distance(place_of(tab, "balloon"), place_of(tab, "bat"))
  expect gaps[0] > 0.8 * length and 0.4 * length < gaps[1] < 0.6 * length and gaps[2] < 0.2 * length
  expect gaps[2] < gaps[3] < gaps[4]
}

test "a newcomer is a faint bud until its strand holds, and the night wears on" {
  tab = start_on("pillow", "kite")
  expect drawn(tab, "bud") == []
  wait(4s)
  [newcomer] = drawn(tab, "bud") else panic("one thing buds at three seconds")
  expect not drawn(tab, "thing").has(newcomer)
    and tab.count(css(".wisp[data-to='{newcomer}']")) == 1
  wait(2s)
  expect drawn(tab, "bud") == [] and drawn(tab, "thing").has(newcomer)

  progress = tab.value(css("progress")).to_float() else panic("the bar has no value")
  expect 6200.0 <= progress <= 6500.0 and tab.attribute(css("progress"), "max") == "72000"
  expect tab.count(css(".awake")) == 0
}

test "with reduced motion the things don't drift, but the snout still wanders" {
  set_time_limit(120s)
  is_reduced = each(true, false)
  tab = open_blank_tab()
  tab.set_reduced_motion(is_reduced)
  tab.visit("/?night=monday&dream=2")
  tab.set_frame_rate(10)
  before = drawn(tab, "thing").map(noun => (copy noun, place_of(tab, noun)))
  expect before.size == 9 and drawn_strands(tab, "touched") == [("pillow", "whale")]
  wait(5s)
  expect drawn_strands(tab, "touched") == [("pillow", "staircase")]
  for (noun, place) in before { expect (place_of(tab, noun) == place) == is_reduced }
}

fn daylight(tab: BrowserTab) -> Text? { tab.attribute(css("rect.daylight"), "opacity") }

test "the sky pales through the last hour, and is bright in the morning" {
  set_time_limit(120s)
  tab = start_monday(2)
  play_until(tab, 60_000)
  expect daylight(tab) == "0"
  play_until(tab, 66_000)
  expect daylight(tab) == "0.15"
  sleep_on(tab)
  expect daylight(tab) == "1"
}
