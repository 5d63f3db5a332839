// The knots that nightmares make, and the threads that they hang by. Only strands that hold count.
import ./paths { Strand, connects, has_path, tied_things }
import ./things { Thing }
import ./web { Web, without }

// Nightmares and caught treats that are joined to each other, in the order that they arrived, and
// the strands between them and what's safe.
pub data Knot { things: List<Thing>, threads: List<Strand> }

spec fn gentle_strands(dream: Web) -> [Strand] {
  dream.strands.filter(it => not it.from.is_nightmare() and not it.to.is_nightmare())
}

// The pillow is safe, and so is each treat that has a path to it through no nightmare.
spec fn is_safe(dream: Web, thing: Thing) -> Bool { has_path(gentle_strands(dream), thing) }

spec fn knotted_strands(dream: Web) -> [Strand] {
  dream.strands.filter(it => not is_safe(dream, it.from) and not is_safe(dream, it.to))
}

spec fn is_thread(dream: Web, members: [Thing], strand: Strand) -> Bool {
  dream.strands.has(strand)
    and ((members.has(strand.from) and is_safe(dream, strand.to))
      or (members.has(strand.to) and is_safe(dream, strand.from)))
}

// Nothing in a knot is safe, and from any one of its things, it's just what can be got to through
// others that aren't. It lists each of its things and threads once.
spec fn is_knot(dream: Web, knot: Knot) -> Bool {
  not knot.things.is_empty()
    and (every member in knot.things { dream.things.has(member) and not is_safe(dream, member) })
    and (every member in knot.things {
      every thing: Thing {
        knot.things.has(thing) == connects(knotted_strands(dream), member, thing)
      }
    })
    and (every strand: Strand {
      knot.threads.has(strand) == is_thread(dream, knot.things, strand)
    })
    and (every thing: Thing { knot.things.count(it => it == thing) <= 1 })
    and every strand: Strand { knot.threads.count(it => it == strand) <= 1 }
}

fn safe_things(dream: Web) -> List<Thing> {
  claim every thing: Thing { result.has(thing) == is_safe(dream, thing) }
  claim every thing in result { not thing.is_nightmare() }

  tied_things(dream.strands.filter(it => not it.from.is_nightmare() and not it.to.is_nightmare()))
}

fn knot_around(dream: Web, safe: [Thing], member: Thing) -> Knot {
  proved require every thing: Thing { safe.has(thing) == is_safe(dream, thing) }
  proved require dream.things.has(member) and not safe.has(member)
  claim is_knot(dream, result) and result.things.has(member)

  inner = dream.strands.filter(it => not safe.has(it.from) and not safe.has(it.to))
  joined = tied_things(inner, start: member)
  knot = Knot {
    things: dream.things.filter(thing => joined.has(thing)),
    threads: dream.strands.filter(it => joined.has(it.from) != joined.has(it.to)),
  }

  prove identical(inner, knotted_strands(dream))
  proof stays_knotted(dream, member)
  prove every thing: Thing { knot.things.has(thing) == joined.has(thing) }

  proof makes_a_knot(dream, member, knot)
  knot
}

pub fn all_in(dream: Web) -> List<Knot> {
  claim every knot in result { is_knot(dream, knot) }

  // What isn't safe is in just one knot.
  claim every thing in dream.things {
    result.count(knot => knot.things.has(thing)) == Int(not is_safe(dream, thing))
  }

  // No nightmare goes without a number, or wears two.
  claim every thing in dream.things {
    not thing.is_nightmare() or result.count(knot => knot.things.has(thing)) == 1
  }

  claim terminates

  safe = safe_things(dream)
  var found = List<Knot>()
  for at, thing in dream.things {
    invariant every knot in found { is_knot(dream, knot) }
    invariant every other: Thing { found.count(knot => knot.things.has(other)) <= 1 }
    invariant every done in dream.things[..at] {
      safe.has(done) or any knot in found { knot.things.has(done) }
    }

    if safe.has(thing) or found.any(knot => knot.things.has(thing)) { continue }
    found.push(knot_around(dream, safe, thing))
  }

  found
}

// What a bite would leave of a knot, if this is one of its threads and not the last.
pub fn loosened_by(dream: Web, bitten: Strand) -> Knot? {
  claim (result is none)
    == every knot in all_in(dream) { not knot.threads.has(bitten) or knot.threads.size == 1 }
  claim if result is some(left) {
    any knot in all_in(dream) {
      knot.threads.has(bitten)
        and left.things == knot.things
        and left.threads.size == knot.threads.size - 1
    }
  }

  // It never promises a loosening when the bite would take something.
  claim result is none or dream.hanging_by(bitten).is_empty()

  knot = try all_in(dream).first_where(it => it.threads.has(bitten))
  prove every other in all_in(dream) {
    if other.threads.has(bitten) { other.threads.size == knot.threads.size }
  } by {
    is_one_knot(dream, knot, other)
  }

  if knot.threads.size == 1 { return none }
  proof another_thread_holds(dream, knot, bitten)
  proof one_fewer(knot.threads, bitten)
  Knot { things: knot.things, threads: without(knot.threads, bitten) }
}

// A knot's number tells the truth. A bite through any of its threads but the last frees nothing,
// and leaves the same knot with a number that's one less, of which all this is true again. A bite
// through the last swallows exactly that knot.
pub proof fn number_tells_the_truth(
  before: Web,
  knot: Knot,
  bitten: Strand,
  meal: [Thing],
  after: Web,
) {
  require all_in(before).has(knot) and knot.threads.has(bitten)
  require web.is_bite(before, bitten, meal, after)
  claim if knot.threads.size == 1 {
    every thing: Thing { meal.has(thing) == knot.things.has(thing) }
  }

  claim if knot.threads.size > 1 {
    meal.is_empty() and any later in all_in(after) {
      (every thing: Thing { later.things.has(thing) == knot.things.has(thing) })
        and later.threads.size == knot.threads.size - 1
        and every strand: Strand {
          later.threads.has(strand) == (knot.threads.has(strand) and strand != bitten)
        }
    }
  }

  if knot.threads.size == 1 {
    last_thread_frees(before, knot, bitten)
  } else {
    another_thread_holds(before, knot, bitten)
    prove meal.is_empty()
    spec left = Knot { things: knot.things, threads: without(knot.threads, bitten) }
    stays_a_knot(before, knot, bitten, after, left)
    one_fewer(knot.threads, bitten)
    prove left.things.has(knot.things[0])
    prove any later in all_in(after) { later.things.has(knot.things[0]) }
    prove every later in all_in(after) {
      if later.things.has(knot.things[0]) {
        (every thing: Thing { later.things.has(thing) == knot.things.has(thing) })
          and later.threads.size == knot.threads.size - 1
          and every strand: Strand { later.threads.has(strand) == left.threads.has(strand) }
      }
    } by {
      is_one_knot(after, left, later)
    }
  }
}

proof fn one_fewer(threads: [Strand], bitten: Strand) {
  claim without(threads, bitten).size == threads.size - threads.count(it => it == bitten)
}

// All that's joined to a thing that isn't safe is in the dream, and isn't safe either.
proof fn stays_knotted(dream: Web, member: Thing) {
  require dream.things.has(member) and not is_safe(dream, member)
  claim every thing: Thing {
    if connects(knotted_strands(dream), member, thing) {
      dream.things.has(thing) and not is_safe(dream, thing)
    }
  }

  paths.paths_stay_inside(
    knotted_strands(dream),
    member,
    dream.things.filter(it => not is_safe(dream, it)),
  )
}

// So those things make a knot, whose threads are the strands that lead out of it.
proof fn makes_a_knot(dream: Web, member: Thing, knot: Knot) {
  require dream.things.has(member) and not is_safe(dream, member)
  require every thing: Thing {
    knot.things.has(thing) == connects(knotted_strands(dream), member, thing)
  }

  require every strand: Strand {
    knot.threads.has(strand)
      == (dream.strands.has(strand) and knot.things.has(strand.from) != knot.things.has(strand.to))
  }

  require every thing: Thing { knot.things.count(it => it == thing) <= 1 }
  require every strand: Strand { knot.threads.count(it => it == strand) <= 1 }
  claim is_knot(dream, knot) and knot.things.has(member)

  stays_knotted(dream, member)
  paths.path_starts(knotted_strands(dream), member)
  paths.ends_agree(knotted_strands(dream), member)
  prove every strand: Strand {
    knot.threads.has(strand) == is_thread(dream, knot.things, strand)
  }

  prove every other in knot.things {
    every thing: Thing {
      knot.things.has(thing) == connects(knotted_strands(dream), other, thing)
    }
  } by {
    paths.reach_the_same(knotted_strands(dream), member, other)
  }
}

// Two knots that share a thing are the same, but for the order of their lists.
proof fn is_one_knot(dream: Web, one: Knot, other: Knot) {
  require is_knot(dream, one) and is_knot(dream, other)
  require any thing in one.things { other.things.has(thing) }
  claim every thing: Thing { one.things.has(thing) == other.things.has(thing) }
  claim is_permutation(one.threads, other.threads)
}

// Only its threads lead out of a knot, and what's safe needs none of them.
proof fn hangs_by_threads(dream: Web, knot: Knot, bitten: Strand) {
  require is_knot(dream, knot) and knot.threads.has(bitten)
  claim every strand in dream.strands {
    knot.threads.has(strand) == (knot.things.has(strand.from) != knot.things.has(strand.to))
  }

  claim every strand in gentle_strands(dream) { strand != bitten }
  claim every thing: Thing {
    if is_safe(dream, thing) { has_path(without(dream.strands, bitten), thing) }
  }

  paths.ends_agree(knotted_strands(dream), knot.things[0])
  paths.ends_agree(gentle_strands(dream), :pillow)
  paths.path_starts(without(dream.strands, bitten), :pillow)
  paths.paths_join(without(dream.strands, bitten), :pillow, :pillow, gentle_strands(dream))
}

proof fn last_thread_frees(dream: Web, knot: Knot, bitten: Strand) {
  require is_knot(dream, knot) and knot.threads.has(bitten) and knot.threads.size == 1
  claim every thing in dream.things {
    knot.things.has(thing) == not has_path(without(dream.strands, bitten), thing)
  }

  spec cut = without(dream.strands, bitten)
  hangs_by_threads(dream, knot, bitten)
  paths.path_starts(gentle_strands(dream), :pillow)
  paths.ends_agree(cut, :pillow)

  // With its only thread cut, nothing leads into the knot.
  prove every strand in knot.threads { strand == bitten }
  prove every strand in cut { knot.things.has(strand.from) == knot.things.has(strand.to) }
  paths.paths_stay_inside(cut, :pillow, Thing.all.filter(it => not knot.things.has(it)))

  // No strand at all leads out of the knot and what's left together, so they're the whole dream.
  spec both = Thing.all.filter(it => knot.things.has(it) or has_path(cut, it))
  prove every thing: Thing {
    both.has(thing) == (knot.things.has(thing) or has_path(cut, thing))
  }

  prove both.has(bitten.from) and both.has(bitten.to)
  prove every strand in dream.strands { strand == bitten or cut.has(strand) }
  paths.paths_stay_inside(dream.strands, :pillow, both)
}

proof fn another_thread_holds(dream: Web, knot: Knot, bitten: Strand) {
  require is_knot(dream, knot) and knot.threads.has(bitten) and knot.threads.size > 1
  claim every thing in dream.things { has_path(without(dream.strands, bitten), thing) }

  spec cut = without(dream.strands, bitten)
  spec other = if knot.threads[0] == bitten { knot.threads[1] } else { knot.threads[0] }
  spec member = if knot.things.has(other.from) { other.from } else { other.to }
  prove other != bitten and knot.threads.has(other)
  hangs_by_threads(dream, knot, bitten)
  paths.path_starts(cut, :pillow)
  paths.ends_agree(cut, :pillow)
  paths.paths_join(cut, :pillow, member, knotted_strands(dream))
  prove every thing in knot.things { has_path(cut, thing) }
  prove has_path(cut, bitten.from) and has_path(cut, bitten.to)
  prove every strand in dream.strands { has_path(cut, strand.from) == has_path(cut, strand.to) }
  paths.paths_stay_inside(dream.strands, :pillow, Thing.all.filter(it => has_path(cut, it)))
}

// Cutting a thread changes neither what's safe nor what's joined.
proof fn stays_a_knot(before: Web, knot: Knot, bitten: Strand, after: Web, left: Knot) {
  require is_knot(before, knot)
    and knot.threads.has(bitten)
    and web.is_bite(before, bitten, [], after)
  require left.things == knot.things and left.threads == without(knot.threads, bitten)
  claim is_knot(after, left)

  hangs_by_threads(before, knot, bitten)
  paths.same_paths(gentle_strands(before), gentle_strands(after), :pillow)
  prove every thing: Thing { is_safe(before, thing) == is_safe(after, thing) }
  prove every strand: Strand {
    after.strands.has(strand) == (before.strands.has(strand) and strand != bitten)
  }

  // A thread has a safe end, so it wasn't one of the strands that join the knot.
  prove is_safe(before, bitten.from) or is_safe(before, bitten.to)
  prove every member in knot.things {
    every thing: Thing {
      knot.things.has(thing) == connects(knotted_strands(after), member, thing)
    }
  } by {
    paths.same_paths(knotted_strands(before), knotted_strands(after), member)
  }
}
