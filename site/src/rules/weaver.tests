test "a night's cast has the day's treats and nightmares, each once" (day: Day, seed: u16) {
  cast = Weaver(day, seed).cast
  expect cast.count(thing => thing.mood == :pleasant) == day.treats
  expect cast.count(thing => thing.mood == :frightening) == day.nightmares
  expect Set.of(cast).size == day.treats + day.nightmares
}

test "a night opens with a nightmare to eat and a treat to keep" (day: Day, seed: u16) {
  var weaver = Weaver(day, seed)
  dream = weaver.opening_web()
  expect dream.things.size == day.opening + 1 and dream.wisps.is_empty()
  expect dream.things.any(it => it.is_nightmare()) and dream.things.any(it => it.mood == :pleasant)
}

test "on Monday, no treat starts out hanging from a nightmare" (seed: u16) {
  var weaver = Weaver(:monday, seed)
  expect weaver.opening_web().strands.all(it => it.to.is_nightmare() or not it.from.is_nightmare())
}

test "no two things share a perch, and strands join only neighbors" (
  day: Day,
  seed: u16,
  bites: List<u8>,
) {
  var weaver = Weaver(day, seed)
  var dream = weaver.opening_web()
  for choice in bites[..min(bites.size, 20)] {
    if weaver.bud(dream) is some(strand) { dream.sprout(strand) }
    if weaver.extra_strand(dream, dream.things) is some(strand) { dream.sprout(strand) }
    dream.grow(1600)
    if dream.strands.get(Int(choice) % 32) is some(strand) { _ = dream.bite(copy strand) }

    shown = dream.things + dream.buds()
    expect Set.of(shown.map(thing => weaver.perch(thing))).size == shown.size
    expect dream.strands.all(it => weaver.perch(it.from).is_beside(weaver.perch(it.to)))
  }
}
