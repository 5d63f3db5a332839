import ./helpers { strand, web_of }
import ./night { Night }
import ./paths { Strand, tied_things }
import ./week { Day }

test "the tally counts each kind of thing, but not the pillow or a bud" {
  var dream = web_of([
    (:pillow, :wolf), (:wolf, :bat), (:bat, :ghost), (:wolf, :cake),
    (:pillow, :kite), (:kite, :whale), (:kite, :boat), (:kite, :rabbit), (:kite, :snake),
    (:snake, :storm),
  ])
  dream.sprout(strand(:kite, :spider))
  _ = dream.bite(strand(:pillow, :wolf))
  tally = Tally.of(dream)
  expect tally == Tally { nightmares_eaten: 3, nightmares_left: 2, treats_eaten: 1, treats_left: 4 }
  expect tally.stars() == 2
}

test "nightmares alone earn their number times itself, and a treat spoils any mouthful" {
  expect worth([]) == 0 and worth([:wolf]) == 1 and worth([:wolf, :bat]) == 4
  expect worth(Thing.all.filter(thing => thing.is_nightmare())) == 81
  expect worth([:cake]) == 0 and worth([:wolf, :bat, :cake]) == 0
}

// A strand that holds a nightmare to the good part of the dream, and can be bitten with no loss.
fn worth_biting(dream: Web) -> List<Strand> {
  safe =
    tied_things(dream.strands.filter(it => not it.from.is_nightmare() and not it.to.is_nightmare()))
  dream.strands
    .filter(it => it.from.is_nightmare() or it.to.is_nightmare())
    .filter(it => safe.has(it.from) or safe.has(it.to) or not dream.hanging_by(it).is_empty())
    .filter(it => dream.hanging_by(it).all(thing => thing.is_nightmare()))
}

// A careful player, who thinks twice a second and never looks at the faint strands.
fn careful_stars(day: Day, seed: Int) -> Int {
  var tonight = Night(day, seed), lure: Strand? = none
  while not tonight.is_over() {
    for _ in 0..5 { tonight.advance(100, lure) }
    targets = worth_biting(tonight.web)
    if targets.any(it => it == tonight.touched()) { _ = tonight.bite() }
    lure = targets.max_by(it => tonight.web.hanging_by(it).size)
  }

  Tally.of(tonight.web).stars()
}

fn masher_stars(day: Day, seed: Int) -> Int {
  var tonight = Night(day, seed)
  while not tonight.is_over() {
    tonight.advance(100, none)
    _ = tonight.bite()
  }

  Tally.of(tonight.web).stars()
}

fn idle_stars(day: Day, seed: Int) -> Int {
  var tonight = Night(day, seed)
  while not tonight.is_over() { tonight.advance(100, none) }
  Tally.of(tonight.web).stars()
}

test "a careful player can win every night, but finds Sunday harder than Monday" {
  set_time_limit(120s)
  expect every seed in 0..10 { careful_stars(:monday, seed) == 5 }
  expect Day.all.all(day => any seed in 0..5 { careful_stars(day, seed) == 5 })
  expect any seed in 0..10 { careful_stars(:sunday, seed) < 5 }

  // It misses five stars on at least one Sunday in five.
  sundays = List.filled_by(500, seed => careful_stars(:sunday, seed))
  expect 5 * sundays.count(stars => stars < 5) >= sundays.size
}

test "neither doing nothing nor biting everything earns a star" {
  day = each(Day.monday, Day.thursday, Day.sunday)
  expect idle_stars(day, 1) == 0 and masher_stars(day, 1) == 0
}
