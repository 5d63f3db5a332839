// How the tip of the tapir's snout finds its way round the web.
import random { Rng }
import ./paths { Strand }
import ./things { Thing }

// A strand, in the direction that the snout goes along it.
pub data Leg { strand: Strand, is_forward: Bool }

pub fn Leg.start(self) -> Thing {
  if @is_forward { @strand.from } else { @strand.to }
}

pub fn Leg.end(self) -> Thing {
  if @is_forward { @strand.to } else { @strand.from }
}

fn legs_from(strands: [Strand], start: Thing) -> List<Leg> {
  claim every leg in result { strands.has(leg.strand) and leg.start() == start }

  strands
    .filter(it => it.touches(start))
    .map(strand => Leg { strand, is_forward: strand.from == start })
}

// The snout is too long to turn round, unless it has come to a dead end.
fn onward(strands: [Strand], start: Thing, came_by: Strand?) -> List<Leg> {
  claim every leg in result { strands.has(leg.strand) and leg.start() == start }

  legs = legs_from(strands, start)
  if legs.size == 1 { legs } else { legs.filter(leg => leg.strand != came_by) }
}

// How many more strands the snout would take after this leg to be on the goal.
fn distance(strands: [Strand], first: Leg, goal: Strand) -> Int? {
  var seen: List<Leg> = [first], front: List<Leg> = [first], steps = 0
  while not front.is_empty() {
    if front.any(leg => leg.strand == goal) { return steps }
    front =
      front.flat_map(leg => onward(strands, leg.end(), leg.strand)).filter(leg => not seen.has(leg))
    seen.extend(front)
    steps += 1
  }

  none
}

// The strands that the snout has been along, with the latest last.
pub type Trail { strands: List<Strand> }

pub fn Trail.new() -> Trail { Trail { strands: [] } }

// Picks the way on from a thing, unless no strand touches it. That's the shortest way to the lure,
// if there is one. Otherwise it's the strand that has gone unsniffed for longest, so that the snout
// gets everywhere in the end.
pub fn Trail.go_on(
  edit self,
  strands: [Strand],
  start: Thing,
  lure: Strand?,
  edit rng: Rng,
) -> Leg? {
  claim if result is some(leg) { strands.has(leg.strand) and leg.start() == start }

  var legs = onward(strands, start, @strands.last())
  rng.shuffle(edit legs)
  chosen = try legs.min_by(leg => (detour(strands, leg, lure), @strands.find(leg.strand) else -1))
  @strands.retain(it => it != chosen.strand)
  @strands.push(chosen.strand)
  chosen
}

fn detour(strands: [Strand], leg: Leg, lure: Strand?) -> Int {
  goal = lure else return 0
  distance(strands, leg, goal) else Int.max_value()
}
