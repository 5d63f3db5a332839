// The knots that nightmares make, and the threads that they hang by. Only strands that hold count.
import ./paths { Strand, tied_things }
import ./things { Thing }
import ./web { Web }

// Nightmares and caught treats that are joined to each other, in the order that they arrived, and
// the strands between them and what's safe.
pub data Knot { things: List<Thing>, threads: List<Strand> }

// The pillow, and each treat that has a path to it through no nightmare.
fn safe_things(dream: Web) -> List<Thing> {
  tied_things(dream.strands.filter(it => not it.from.is_nightmare() and not it.to.is_nightmare()))
}

fn knot_around(dream: Web, safe: [Thing], member: Thing) -> Knot {
  inner = dream.strands.filter(it => not safe.has(it.from) and not safe.has(it.to))
  joined = tied_things(inner, start: member)
  Knot {
    things: dream.things.filter(thing => joined.has(thing)),
    threads: dream.strands.filter(it => joined.has(it.from) != joined.has(it.to)),
  }
}

pub fn all_in(dream: Web) -> List<Knot> {
  safe = safe_things(dream)
  var found = List<Knot>()
  for thing in dream.things {
    if safe.has(thing) or found.any(knot => knot.things.has(thing)) { continue }
    found.push(knot_around(dream, safe, thing))
  }

  found
}

// What a bite would leave of a knot, if this is one of its threads and not the last.
pub fn loosened_by(dream: Web, bitten: Strand) -> Knot? {
  knot = try all_in(dream).first_where(it => it.threads.has(bitten))
  if knot.threads.size == 1 { return none }
  Knot { things: knot.things, threads: web.without(knot.threads, bitten) }
}
