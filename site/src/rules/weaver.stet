// The weaver decides what grows next, and where. It only proposes strands, and the web has the
// rules.
import random { Rng }
import ./paths { Strand }
import ./perches { Perch }
import ./things { Mood, Thing }
import ./web { Web }
import ./week { Day, night_length }

// Nothing buds after this, so that the tapir has a fair try at whatever comes last.
const last_bud_time = night_length - 14_000

pub type Weaver {
  day: Day,
  rng: Rng,
  // Tonight's things, in the order that they arrive.
  pub readonly cast: List<Thing>,
  // Where each thing is, or was when it was last seen.
  pub readonly perches: Map<Thing, Perch>,
  next_bud_time: Int = 3000,
  next_extra_time: Int = 1500,
}

pub fn Weaver.new(day: Day, seed: Int) -> Weaver {
  var rng = random.new(seed)
  treats = rng.sample(of_mood(:pleasant), Size(day.treats))
  nightmares = rng.sample(of_mood(:frightening), Size(day.nightmares))
  var placed = Map<Thing, Perch>()
  placed[:pillow] = perches.pillow_perch
  Weaver { day, rng, cast: interleaved(treats, nightmares), perches: placed }
}

fn of_mood(mood: Mood) -> List<Thing> { Thing.all.filter(thing => thing.mood == mood) }

// The dream starts pleasantly with three treats, and then spreads both kinds evenly over the night.
fn interleaved(treats: [Thing], nightmares: [Thing]) -> List<Thing> {
  var turns = List<(F64, Thing)>()
  for i, treat in treats { turns.push((F64(Int(i) - 2) / F64(treats.size - 2), treat)) }
  for i, nightmare in nightmares { turns.push((F64(i) / F64(nightmares.size - 1), nightmare)) }
  turns.sorted_by(((turn, _)) => turn.ordered_bits()).map(((_, thing)) => thing)
}

pub fn Weaver.perch(self, thing: Thing) -> Perch {
  @perches.get(thing) else panic("a thing is given its perch when it buds")
}

// The web as it is at midnight. Its pleasant part gets a couple of extra strands first, so that
// even Monday's has some rings in it.
pub fn Weaver.opening_web(edit self) -> Web {
  claim result.wisps.is_empty() and result.swallowed.is_empty()

  var dream = Web()
  for _ in 0..@day.opening { settle(edit dream, @bud(dream)) }
  gentle = dream.things.filter(thing => not thing.is_nightmare())
  for _ in 0..2 { settle(edit dream, @extra_strand(dream, gentle)) }
  for _ in 0..@day.opening_extras { settle(edit dream, @extra_strand(dream, dream.things)) }
  dream
}

fn settle(edit dream: Web, proposal: Strand?) {
  proved require if proposal is some(strand) { dream.can_sprout(strand) }

  if proposal is some(strand) { dream.sprout(strand) }
  dream.grow(web.faint_time)
}

// The strand to sprout at this time of night, if one is due.
pub fn Weaver.propose(edit self, dream: Web, time: Int) -> Strand? {
  claim if result is some(strand) { dream.can_sprout(strand) }

  if @next_bud_time <= time < last_bud_time and @bud(dream) is some(strand) {
    @next_bud_time += last_bud_time / (@cast.size - @day.opening + 1)
    return strand
  }

  // An extra strand that would still be faint at dawn isn't worth starting.
  if @next_extra_time <= time < night_length - web.faint_time {
    @next_extra_time += @day.extra_gap
    return @extra_strand(dream, dream.things)
  }

  none
}

// A strand to the next thing in the cast that there's room for, which is given its perch.
fn Weaver.bud(edit self, dream: Web) -> Strand? {
  claim if result is some(strand) { dream.can_sprout(strand) }

  known = dream.things + dream.buds() + dream.swallowed
  next = try @cast.first_where(it => not known.has(it) and not @spots(dream, it).is_empty())
  spots = @spots(dream, next)
  weights = spots.map(((from, perch)) => @perch_weight(dream, perch) * @tie_weight(from, next))
  (from, perch) = spots[try @rng.weighted(weights)]
  @perches[next] = perch
  Strand { from, to: next }
}

// The free perches where a thing could bud, each with what it would grow from.
fn Weaver.spots(self, dream: Web, bud: Thing) -> List<(Thing, Perch)> {
  claim every spot in result { dream.things.has(spot.0) }

  taken = (dream.things + dream.buds()).map(thing => @perch(thing))
  var spots = List<(Thing, Perch)>()
  for perch in perches.all {
    neighbors = dream.things.filter(thing => @perch(thing).is_beside(perch))

    // A treat buds only beside a friend, so that an extra strand could save it from a nightmare.
    is_welcome = bud.is_nightmare() or neighbors.any(thing => not thing.is_nightmare())
    if is_welcome and not taken.has(perch) { spots.extend(neighbors.map(from => (from, perch))) }
  }

  spots
}

// High perches on the emptier side are favored, so that the dream fills the sky.
fn Weaver.perch_weight(self, dream: Web, perch: Perch) -> F64 {
  lean = dream.things.sum(thing => @perch(thing).column)
  balance = if lean * perch.column < 0 { 20.0 } else { 1.0 }
  F64(perch.row) * balance
}

// Treats never grow from nightmares on Monday, and do so more often with each night after it.
fn Weaver.tie_weight(self, from: Thing, bud: Thing) -> F64 {
  if from.is_nightmare() and not bud.is_nightmare() { F64(Int(@day)) / 4.0 } else { 1.0 }
}

// A strand that brings no new thing, between two of these that are neighbors.
fn Weaver.extra_strand(edit self, dream: Web, among: [Thing]) -> Strand? {
  claim if result is some(strand) { dream.can_sprout(strand) }

  choices = among
    .flat_map(from => among.map(to => Strand { from, to }))
    .filter(it => dream.can_sprout(it) and @perch(it.from).is_beside(@perch(it.to)))
  choices[try @rng.weighted(choices.map(it => extra_weight(dream, it)))]
}

// Whatever has only one strand reaches out for another.
fn extra_weight(dream: Web, extra: Strand) -> F64 {
  strand_count = dream.strands.count(it => it.touches(extra.from))
    + dream.wisps.count(it => it.strand.touches(extra.from))
  if strand_count == 1 { 4.0 } else { 1.0 }
}
