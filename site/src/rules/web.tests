import ./helpers { random_web, steps_among, strand, web_of }

test "a bite swallows all that hung by the strand, pleasant or frightening" {
  var dream = web_of([(:pillow, :cake), (:cake, :wolf), (:wolf, :kite)])
  expect dream.bite(strand(:cake, :wolf)) == [:wolf, :kite]
  expect dream.things == [:pillow, :cake] and dream.strands == [strand(:pillow, :cake)]
}

test "a nightmare with two threads takes two bites" {
  var dream = web_of([(:pillow, :cake), (:cake, :wolf), (:pillow, :wolf)])
  expect dream.bite(strand(:cake, :wolf)) == []
  expect dream.strands == [strand(:pillow, :cake), strand(:pillow, :wolf)]
  expect dream.bite(strand(:pillow, :wolf)) == [:wolf]
}

test "a new strand saves nothing until it has been faint for three seconds" {
  var dream = web_of([(:pillow, :wolf), (:wolf, :cake)])
  dream.sprout(strand(:pillow, :cake))
  dream.grow(2999)
  expect dream.hanging_by(strand(:pillow, :wolf)) == [:wolf, :cake]
  dream.grow(1)

  // The new strand holds the cake, and the cake holds the wolf.
  expect dream.bite(strand(:pillow, :wolf)) == []
  expect dream.bite(strand(:wolf, :cake)) == [:wolf]
}

test "a bud fades if what it was growing from is swallowed" {
  var dream = web_of([(:pillow, :wolf)])
  dream.sprout(strand(:wolf, :cake))
  expect dream.bite(strand(:pillow, :wolf)) == [:wolf]
  dream.grow(5000)
  expect dream.things == [:pillow] and dream.swallowed == [:wolf]
  expect dream.can_sprout(strand(:pillow, :cake)) and not dream.can_sprout(strand(:pillow, :wolf))
}

test "two things get one strand at most, whichever way it grows, and even while it's faint" {
  var dream = web_of([(:pillow, :cake), (:pillow, :wolf)])
  expect dream.can_sprout(strand(:wolf, :cake)) and not dream.can_sprout(strand(:cake, :cake))
  dream.sprout(strand(:cake, :wolf))
  dream.grow(each(0, 3000))
  expect not dream.can_sprout(strand(:cake, :wolf)) and not dream.can_sprout(strand(:wolf, :cake))
}

const few: List<Thing> = [:pillow, :cake, :kite, :wolf, :bat, :whale]

// Searches outward from the thing, which is the opposite way to the real code.
fn finds_pillow(strands: [Strand], thing: Thing, seen: [Thing]) -> Bool {
  if thing == :pillow { return true }
  few.any(
    next => not seen.has(next)
      and strands.any(it => it.joins(thing, next))
      and finds_pillow(strands, next, seen + [thing])
  )
}

test "each bite matches a plain search" (pairs: List<(u8, u8)>, bites: List<u8>) {
  var dream = random_web(steps_among(few, pairs))
  for choice in bites {
    if dream.strands.is_empty() { return }
    var rest = copy dream.strands
    bitten = rest.remove(Int(choice) % rest.size)
    expect not rest.any(it => it.joins(bitten.from, bitten.to))
    loose = dream.things.filter(thing => not finds_pillow(rest, thing, []))
    expect dream.bite(bitten) == loose
    expect dream.strands == rest.filter(it => finds_pillow(rest, it.to, []))
  }
}
