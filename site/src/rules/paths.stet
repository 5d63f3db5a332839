// Strands, and what it means for a thing to have a path along them to the pillow, or to another.
import ./things { Thing }

// A strand grows from one thing to another, but it ties them both ways.
pub data Strand { from: Thing, to: Thing }

pub fn Strand.touches(self, thing: Thing) -> Bool { @from == thing or @to == thing }

pub fn Strand.joins(self, one: Thing, other: Thing) -> Bool {
  (@from == one and @to == other) or (@from == other and @to == one)
}

pub spec fn Strand.reversed(self) -> Strand { Strand { from: @to, to: @from } }

// A path is the things that it stops at, however many there are.
spec data Path { stops: List<Thing> }

// Each of its steps is along a strand.
spec fn leads_to(strands: [Strand], stops: [Thing], start: Thing, end: Thing) -> Bool {
  stops.size > 0
    and stops[0] == start
    and stops[stops.size - 1] == end
    and every i in 1..stops.size {
      any strand in strands { strand.joins(stops[i - 1], stops[i]) }
    }
}

pub spec fn connects(strands: [Strand], start: Thing, end: Thing) -> Bool {
  any path: Path { leads_to(strands, path.stops, start, end) }
}

pub spec fn has_path(strands: [Strand], thing: Thing) -> Bool { connects(strands, :pillow, thing) }

pub proof fn path_starts(strands: [Strand], start: Thing) {
  claim connects(strands, start, start)

  prove leads_to(strands, Path { stops: [start] }.stops, start, start)
}

// A path to one end of a strand goes on to the other.
pub proof fn path_goes_on(strands: [Strand], start: Thing, near: Thing, far: Thing) {
  require connects(strands, start, near) and any strand in strands { strand.joins(near, far) }
  claim connects(strands, start, far)

  prove every path: Path {
    if leads_to(strands, path.stops, start, near) { connects(strands, start, far) }
  } by {
    prove leads_to(strands, Path { stops: path.stops + [far] }.stops, start, far)
  }
}

// If no strand leads out of a group that has the start, then no path does.
pub proof fn paths_stay_inside(strands: [Strand], start: Thing, group: [Thing]) {
  require group.has(start)
  require every strand in strands { group.has(strand.from) == group.has(strand.to) }
  claim every thing: Thing {
    if connects(strands, start, thing) { group.has(thing) }
  }

  prove every thing: Thing {
    every path: Path {
      if leads_to(strands, path.stops, start, thing) {
        every i in 0..path.stops.size { group.has(path.stops[i]) }
      }
    }
  }
}

pub spec fn count_outside(group: [Thing]) -> Int { Thing.all.count(thing => not group.has(thing)) }

// When a thing joins a group, that leaves fewer outside it.
pub proof fn joining_leaves_fewer(group: [Thing], joiner: Thing) {
  require not group.has(joiner)
  claim 0 <= count_outside(group + [joiner]) < count_outside(group)

  prove Thing.all.count(thing => thing == joiner) >= 1

  fewer_outside(Thing.all, group, joiner)
}

proof fn fewer_outside(all: [Thing], group: [Thing], joiner: Thing) {
  require not group.has(joiner)
  claim all.count(thing => not (group + [joiner]).has(thing))
    == all.count(thing => not group.has(thing)) - all.count(thing => thing == joiner)
}

// The start, and everything that has a path to it.
pub fn tied_things(strands: [Strand], start: Thing = :pillow) -> List<Thing> {
  claim every thing: Thing { result.has(thing) == connects(strands, start, thing) }
  claim terminates

  proof path_starts(strands, start)
  var tied: List<Thing> = [start]
  while strands.first_where(s => tied.has(s.from) != tied.has(s.to)) is some(way_out) {
    // Nothing joins without a path. The loop ends when no strand leads out, so none is missed.
    invariant tied.has(start) and every thing in tied { connects(strands, start, thing) }
    decreases count_outside(tied)

    (near, far) = if tied.has(way_out.from) {
      (way_out.from, way_out.to)
    } else {
      (way_out.to, way_out.from)
    }

    proof path_goes_on(strands, start, near, far)

    // Each pass brings in a thing that wasn't there, so the loop ends.
    proof joining_leaves_fewer(tied, far)
    tied.push(far)
  }

  proof paths_stay_inside(strands, start, tied)
  tied
}

// Whatever has a path keeps it, so long as the strands among such things are kept.
pub proof fn paths_remain(before: [Strand], after: [Strand]) {
  require every strand in before {
    if has_path(before, strand.from) and has_path(before, strand.to) { after.has(strand) }
  }

  claim every thing: Thing {
    if has_path(before, thing) { has_path(after, thing) }
  }

  path_starts(before, :pillow)
  path_starts(after, :pillow)
  prove every thing: Thing {
    every path: Path {
      if leads_to(before, path.stops, :pillow, thing) { has_path(after, thing) }
    }
  } by {
    prove every i in 0..path.stops.size {
      has_path(before, path.stops[i]) and has_path(after, path.stops[i])
    } by {
      if i > 0 {
        path_goes_on(before, :pillow, path.stops[i - 1], path.stops[i])
      }
    }
  }
}

// A strand's ends both have a path, or neither does.
pub proof fn ends_agree(strands: [Strand], start: Thing) {
  claim every strand in strands {
    connects(strands, start, strand.from) == connects(strands, start, strand.to)
  } by {
    if connects(strands, start, strand.from) {
      path_goes_on(strands, start, strand.from, strand.to)
    }
  }
}

// A path to a thing goes on to wherever some of the same strands lead from there.
pub proof fn paths_join(strands: [Strand], start: Thing, via: Thing, onward: [Strand]) {
  require connects(strands, start, via) and every strand in onward { strands.has(strand) }
  claim every thing: Thing {
    if connects(onward, via, thing) { connects(strands, start, thing) }
  }

  ends_agree(strands, start)
  paths_stay_inside(onward, via, Thing.all.filter(it => connects(strands, start, it)))
}

// Two things with a path between them have paths to just the same things.
pub proof fn reach_the_same(strands: [Strand], one: Thing, other: Thing) {
  require connects(strands, one, other)
  claim every thing: Thing {
    connects(strands, one, thing) == connects(strands, other, thing)
  }

  path_starts(strands, other)
  ends_agree(strands, other)
  if not connects(strands, other, one) {
    paths_stay_inside(strands, one, Thing.all.filter(it => not connects(strands, other, it)))
  }

  paths_join(strands, one, other, strands)
  paths_join(strands, other, one, strands)
}

// The same strands make the same paths, however they're listed.
pub proof fn same_paths(one: [Strand], other: [Strand], start: Thing) {
  require every strand: Strand { one.has(strand) == other.has(strand) }
  claim every thing: Thing { connects(one, start, thing) == connects(other, start, thing) }
}

// If some strand has a path, then a strand touches each thing that has one.
pub proof fn is_never_alone(strands: [Strand], thing: Thing) {
  require has_path(strands, thing) and every strand in strands { has_path(strands, strand.from) }
  claim strands.is_empty() or any strand in strands { strand.touches(thing) }
}
