import ./helpers { random_web, steps_among, strand, web_of }
import ./night { Night }
import ./week { Day }

// Each knot's things, and its number.
fn numbers(dream: Web) -> List<(List<Thing>, Int)> {
  all_in(dream).map(knot => (copy knot.things, Int(knot.threads.size)))
}

fn ring() -> Web {
  web_of([(:pillow, :cake), (:cake, :wolf), (:wolf, :bat), (:bat, :kite), (:kite, :pillow)])
}

test "a bite between two nightmares splits their knot, and loosens nothing" {
  var dream = ring()
  expect numbers(dream) == [([:wolf, :bat], 2)]
  expect loosened_by(dream, strand(:wolf, :bat)) is none and dream.bite(strand(:wolf, :bat)) == []
  expect numbers(dream) == [([:wolf], 1), ([:bat], 1)]
}

test "a bite between safe things can leave a treat caught" {
  var dream = ring()
  bitten = strand(:kite, :pillow)
  expect loosened_by(dream, bitten) is none and dream.bite(bitten) == []
  expect all_in(dream) == [Knot { things: [:wolf, :bat, :kite], threads: [strand(:cake, :wolf)] }]
}

test "nightmares that are joined through a caught treat make one knot" {
  dream = web_of([(:pillow, :wolf), (:wolf, :cake), (:cake, :bat), (:pillow, :bat)])
  expect numbers(dream) == [([:wolf, :cake, :bat], 2)]
}

test "faint strands and buds count for nothing until they hold" {
  var dream = web_of([(:pillow, :wolf), (:wolf, :cake)])
  dream.sprout(strand(:cake, :pillow))
  dream.sprout(strand(:pillow, :bat))
  dream.grow(2999)
  expect numbers(dream) == [([:wolf, :cake], 1)]
  dream.grow(1)
  expect numbers(dream) == [([:wolf], 2), ([:bat], 1)]
}

expect all_in(Web()) == [] and all_in(web_of([(:pillow, :cake)])) == []

// All that can be got to from a thing, by stepping only onto those that are allowed.
fn spread(dream: Web, from: Thing, allowed: [Thing]) -> List<Thing> {
  var reached: List<Thing> = [from]
  for _ in allowed {
    reached = dream.things.filter(
      thing => reached.has(thing)
        or (allowed.has(thing)
          and reached.any(near => dream.strands.any(it => it.joins(near, thing))))
    )
  }

  reached
}

// A slow model, from the README's words.
fn plain_knots(dream: Web) -> List<Knot> {
  safe = spread(dream, :pillow, dream.things.filter(thing => not thing.is_nightmare()))
  rest = dream.things.filter(thing => not safe.has(thing))
  rest.filter(thing => spread(dream, thing, rest)[0] == thing).map(first => {
    members = spread(dream, first, rest)
    threads =
      dream.strands.filter(it => members.any(one => safe.any(other => it.joins(one, other))))
    Knot { things: members, threads }
  })
}

// Bites all of a knot's threads, in an order that the choices give.
fn expect_true_number(take dream: Web, knot: Knot, choices: [u8]) {
  var left = copy knot.threads
  while left.size > 1 {
    bitten = left.remove(Int(choices.get(left.size) else 0) % left.size)
    loosened = Knot { things: knot.things, threads: left }
    expect loosened_by(dream, bitten) == loosened
    expect dream.bite(bitten) == [] and all_in(dream).has(loosened)
  }

  expect loosened_by(dream, left[0]) is none and dream.bite(left[0]) == knot.things
}

const few: List<Thing> = [:pillow, :cake, :kite, :whale, :wolf, :bat, :ghost]

test "in any web, the knots match a plain search, and their numbers tell the truth" (
  pairs: List<(u8, u8)>,
  choices: List<u8>,
) {
  dream = random_web(steps_among(few, pairs), after_each_step: so_far => {
    expect all_in(so_far) == plain_knots(so_far)
  })

  for knot in all_in(dream) { expect_true_number(dream, knot, choices) }
}

test "so do those of a real night, at any hour" (
  day: Day,
  seed: u16,
  seconds: u8,
  choices: List<u8>,
) {
  var tonight = Night(day, seed)
  for second in 0..seconds % 72 {
    tonight.advance(1000, none)
    if seed % 2 == 0 and second % 7 == 0 { _ = tonight.bite() }
  }

  expect all_in(tonight.web) == plain_knots(tonight.web)
  for knot in all_in(tonight.web) { expect_true_number(tonight.web, knot, choices) }
}
