// How the tip of the tapir's snout finds its way round the web.
import random { Rng }
import ./paths { Strand }
import ./things { Thing }

// A strand, in the direction that the snout goes along it.
pub data Leg { strand: Strand, is_forward: Bool }

pub fn Leg.start(self) -> Thing {
  if @is_forward { @strand.from } else { @strand.to }
}

pub fn Leg.end(self) -> Thing {
  if @is_forward { @strand.to } else { @strand.from }
}

fn legs_from(strands: [Strand], start: Thing) -> List<Leg> {
  claim every leg in result { strands.has(leg.strand) and leg.start() == start }

  strands
    .filter(it => it.touches(start))
    .map(strand => Leg { strand, is_forward: strand.from == start })
}

// There's no way on only if no strand touches the thing, or if one is listed twice, which a web
// rules out.
spec fn is_stuck(strands: [Strand], start: Thing) -> Bool {
  (every strand in strands { not strand.touches(start) })
    or any strand: Strand { strands.count(it => it == strand) > 1 }
}

// The snout is too long to turn round, unless it has come to a dead end.
fn onward(strands: [Strand], start: Thing, came_by: Strand?) -> List<Leg> {
  claim every leg in result { strands.has(leg.strand) and leg.start() == start }
  claim if result.is_empty() { is_stuck(strands, start) }

  legs = legs_from(strands, start)
  prove if came_by is some(came) {
    legs.count(leg => leg.strand == came) <= strands.count(it => it == came)
  }

  if legs.size == 1 { legs } else { legs.filter(leg => leg.strand != came_by) }
}

// How many more strands the snout would take after this leg to be on the goal.
fn distance(strands: [Strand], first: Leg, goal: Strand) -> Int? {
  claim terminates

  var seen: List<Leg> = [first], front: List<Leg> = [first], steps = 0
  while not front.is_empty() {
    // Each pass comes upon a leg that hasn't been seen, or else is the last.
    decreases (
      unseen(strands, seen, true) + unseen(strands, seen, false),
      Int(not front.is_empty()),
    )

    if front.any(leg => leg.strand == goal) { return steps }
    front =
      front.flat_map(leg => onward(strands, leg.end(), leg.strand)).filter(leg => not seen.has(leg))
    proof seeing_leaves_fewer(strands, seen, front, true)
    proof seeing_leaves_fewer(strands, seen, front, false)
    seen.extend(front)
    steps += 1
  }

  none
}

// How many strands haven't been gone along in this direction.
spec fn unseen(strands: [Strand], seen: [Leg], is_forward: Bool) -> Int {
  strands.count(strand => not seen.has(Leg { strand, is_forward }))
}

proof fn seeing_leaves_fewer(strands: [Strand], seen: [Leg], more: [Leg], is_forward: Bool) {
  claim 0 <= unseen(strands, seen + more, is_forward) <= unseen(strands, seen, is_forward)
  claim every strand in strands {
    if more.has(Leg { strand, is_forward }) and not seen.has(Leg { strand, is_forward }) {
      unseen(strands, seen + more, is_forward) < unseen(strands, seen, is_forward)
    }
  }
}

// The strands that the snout has been along, with the latest last.
pub type Trail { strands: List<Strand> }

pub fn Trail.new() -> Trail { Trail { strands: [] } }

// Picks the way on from a thing, unless no strand touches it. That's the shortest way to the lure,
// if there is one. Otherwise it's the strand that has gone unsniffed for longest, so that the snout
// gets everywhere in the end.
pub fn Trail.go_on(
  edit self,
  strands: [Strand],
  start: Thing,
  lure: Strand?,
  edit rng: Rng,
) -> Leg? {
  claim if result is some(leg) { strands.has(leg.strand) and leg.start() == start }
  claim if result is none { is_stuck(strands, start) }

  var legs = onward(strands, start, @strands.last())
  rng.shuffle(edit legs)
  chosen = try legs.min_by(leg => (detour(strands, leg, lure), @strands.find(leg.strand) else -1))
  @strands.retain(it => it != chosen.strand)
  @strands.push(chosen.strand)
  chosen
}

fn detour(strands: [Strand], leg: Leg, lure: Strand?) -> Int {
  goal = lure else return 0
  distance(strands, leg, goal) else Int.max_value()
}
