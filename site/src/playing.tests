// Whole nights, in which each bite is judged by what was drawn just before it, as a player would.
// Nothing here asks the rules what should happen.
import test_tabs { BrowserTab, css, wait }
import ./helpers {
  caught, curve_points, drawn, drawn_strands, night_time, open_quietly, sleep_on, start_on,
}

with test_tabs

const nightmares: List<Text> = [
  "monster", "wolf", "spider", "ghost", "wardrobe", "storm", "clock", "bat", "snake",
]

fn tied_by(strands: [(Text, Text)]) -> Set<Text> {
  var tied = Set<Text>()
  tied.add("pillow")
  for _ in strands {
    for (from, to) in strands {
      if not tied.has(from) and not tied.has(to) { continue }
      tied.add(from)
      tied.add(to)
    }
  }

  tied
}

fn numbers_in(text: Str) -> List<F64> {
  text.replace("(", " ").replace(")", " ").split(' ').list().filter_map(word => word.to_float())
}

// How far the nose is from the lit strand, which is a cubic Bézier curve.
fn nose_gap(tab: BrowserTab) -> F64 {
  nose = numbers_in(tab.attribute(css(".nose"), "transform") else "")
  line = curve_points(tab, ".touched")
  var least = 1000.0
  for step in 0..=400 {
    (t, rest) = (F64(step) / 400.0, 1.0 - F64(step) / 400.0)
    weights = [rest * rest * rest, 3.0 * rest * rest * t, 3.0 * rest * t * t, t * t * t]
    var x = 0.0, y = 0.0
    for i, weight in weights {
      x += weight * line[i].x
      y += weight * line[i].y
    }

    least = min(least, (x - nose[0]).hypot(y - nose[1]))
  }

  least
}

// Checks the warning, and then bites unless that would take too much. Returns what was swallowed.
fn try_bite(tab: BrowserTab, most: Int) -> List<Text>? {
  [lit] = drawn_strands(tab, "touched") else return none
  expect nose_gap(tab) < 1.0

  (things, wisps) = (drawn(tab, "thing"), drawn_strands(tab, "wisp"))
  rest = drawn_strands(tab, "strand").filter(it => it != lit)
  tied = tied_by(rest)
  loose = things.filter(noun => not tied.has(noun))
  safe =
    tied_by((rest + [lit]).filter(((from, to)) => not [from, to].any(it => nightmares.has(it))))
  is_thread = safe.has(lit.0) != safe.has(lit.1)
  stakes = if loose.is_empty() {
    if is_thread { "loosening" } else { "nothing" }
  } else if loose.all(noun => nightmares.has(noun)) {
    "tasty"
  } else {
    "costly"
  }

  expect drawn(tab, "hanging") == loose and tab.count(css(".hanging .ring")) == loose.size
  expect tab.count(css(".ring")) == loose.size
  expect tab.attribute(css("main"), "data-stakes") == stakes
  if loose.size > most { return none }

  expect caught(tab) == things.filter(noun => not safe.has(noun) and not nightmares.has(noun))
  expect drawn_strands(tab, "thread").has(lit) == is_thread
  mark = css("[data-worn-by='{if safe.has(lit.0) { lit.1 } else { lit.0 }}']")
  number = if is_thread { tab.texts(mark)[0].to_int() } else { none }

  tab.press("space")
  if number is some(threads) {
    expect loose.is_empty() == (threads > 1)
    if threads > 1 {
      expect tab.texts(mark) == ["{threads - 1}"]
      expect tab.is_visible("Snip! {(threads - 1).with_noun("thread", "threads")} to go.")
    }
  }

  expect drawn(tab, "thing") == things.filter(noun => tied.has(noun))
  expect drawn_strands(tab, "strand") == rest.filter(((from, _)) => tied.has(from))
  expect drawn_strands(tab, "wisp")
    == wisps.filter(((from, to)) => not loose.has(from) and not loose.has(to))
  loose
}

test "all night, a bite takes the lit strand and just what the picture showed hanging by it" {
  set_time_limit(4m)
  (day, seed) = each(("Wednesday", 5), ("Monday", 11))
  tab = open_quietly("/?night={day.lower_ascii()}&dream={seed}")
  tab.click("Start {day} night")
  var meals = List<List<Text>>()
  while night_time(tab) < 68_000 {
    wait(2300ms)

    // A few things are spared, so that there's a story to tell.
    if try_bite(tab, min(2, tab.count(css(".thing")) - 4)) is some(meal) { meals.push(meal) }
  }

  expect meals.size >= 10 and [0, 1, 2].all(size => meals.any(meal => meal.size == size))
  eaten = meals.flat_map(meal => copy meal)
  nightmares_eaten = eaten.count(noun => nightmares.has(noun))
  treats_eaten = eaten.size - nightmares_eaten
  expect nightmares_eaten > 0 and treats_eaten > 0
  expect tab.texts(css(".score span")) == [
    "{nightmares_eaten.with_noun("nightmare", "nightmares")} eaten",
    "{treats_eaten.with_noun("treat", "treats")} lost",
  ]

  clean = meals.filter(meal => meal.all(noun => nightmares.has(noun)))
  points = clean.sum(meal => Int(meal.size) * meal.size).with_noun("point", "points")
  expect clean.any(meal => not meal.is_empty()) and tab.texts(css(".score .points")) == [points]

  sleep_on(tab)
  expect tab.texts(css(".verdict .points")) == [points]
  left = drawn(tab, "thing")
  expect not left.is_empty() and not left.any(noun => eaten.has(noun))
  expect tab.count(css("article li")) == left.size
  for noun in left {
    expect tab.count(css("article li:has([data-figure='{noun}'])", showing: noun)) == 1
  }

  for noun in eaten { expect not tab.has_text(css("article"), noun) }
}

test "once the whole dream is eaten, the tapir waits, and a press does nothing" {
  set_time_limit(120s)
  tab = start_on("pillow", "staircase")
  while tab.count(css(".strand")) > 0 {
    _ = try_bite(tab, 20)
    wait(1100ms)
  }

  wait(600ms)
  expect tab.texts(css(".caption p")).has("The tapir waits for a new dream.")
  score = tab.texts(css(".score span"))
  tab.press("space")
  expect tab.texts(css(".score span")) == score and tab.count(css(".touched")) == 0
  wait(15s)
  expect tab.count(css(".touched")) == 1
}
