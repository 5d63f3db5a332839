// The web of a dream, which changes in just three ways: a strand sprouts faintly, time passes until
// it holds, and a strand is bitten.
import ./paths { Strand, has_path }
import ./things { Thing }

// How long a new strand is faint before it holds. All the rules' times are in milliseconds.
pub const faint_time = 3000

// A strand that's still faint, and ties nothing. If its far end isn't in the dream yet, then that
// thing is a bud, which arrives when the strand holds.
pub data Wisp { strand: Strand, age: Int } where 0 <= age < faint_time

pub type Web {
  // What's in the dream, starting with the pillow.
  pub readonly things: List<Thing>,
  pub readonly strands: List<Strand>,
  pub readonly wisps: List<Wisp>,
  pub readonly swallowed: List<Thing>,
}
  // The dream is exactly the things that have a path to the pillow.
  claim every thing: Thing { @things.has(thing) == has_path(@strands, thing) }
  // No strand is there twice, so a bite can't cut two at once.
  claim every strand: Strand { @copies(strand) <= 1 }
  // Nor does one lie over another that grew the opposite way, or go from a thing to itself. So what
  // looks like one thread is one thread.
  claim every strand: Strand { @copies(strand) == 0 or @copies(strand.reversed()) == 0 }
  // Nothing is in the dream or the belly twice, where it would be counted twice.
  claim every thing: Thing {
    @things.count(it => it == thing) + @swallowed.count(it => it == thing) <= 1
  }
  // No strand hangs from something that's gone, and nothing comes back from the tapir's belly.
  claim every strand in @strands { @things.has(strand.from) and @things.has(strand.to) }
  claim every wisp in @wisps {
    @things.has(wisp.strand.from) and not @swallowed.has(wisp.strand.to)
  }
  claim every thing in @swallowed { not @things.has(thing) }

spec fn Web.copies(self, strand: Strand) -> Int {
  @strands.count(it => it == strand) + @wisps.count(it => it.strand == strand)
}

pub fn Web.new() -> Web {
  proof paths.path_starts([], :pillow)
  Web { things: [:pillow], strands: [], wisps: [], swallowed: [] }
}

pub fn Web.buds(self) -> List<Thing> {
  @wisps.map(wisp => wisp.strand.to).filter(thing => not @things.has(thing))
}

// Whether a strand joins these two, even a faint one.
pub fn Web.joins(self, one: Thing, other: Thing) -> Bool {
  @strands.any(strand => strand.joins(one, other))
    or @wisps.any(wisp => wisp.strand.joins(one, other))
}

pub fn Web.can_sprout(self, strand: Strand) -> Bool {
  strand.from != strand.to
    and @things.has(strand.from)
    and not @swallowed.has(strand.to)
    and not @joins(strand.from, strand.to)
}

pub fn Web.sprout(edit self, strand: Strand) {
  proved require @can_sprout(strand)
  claim @wisps == old @wisps + [Wisp { strand, age: 0 }]
  claim @strands == old @strands and @things == old @things and @swallowed == old @swallowed

  @wisps.push(Wisp { strand, age: 0 })
}

pub fn Web.grow(edit self, elapsed: u16) {
  // A strand holds when it has been faint for long enough, and never before.
  claim every strand: Strand {
    @strands.has(strand)
      == ((old @strands).has(strand)
        or any wisp in old @wisps { wisp.strand == strand and wisp.age + elapsed >= faint_time })
  }

  claim every wisp in @wisps {
    any was in old @wisps { was.strand == wisp.strand and was.age + elapsed == wisp.age }
  }

  // Time takes nothing away.
  claim every was in old @wisps {
    was.age + elapsed >= faint_time
      or any wisp in @wisps { wisp.strand == was.strand and wisp.age == was.age + elapsed }
  }

  claim @swallowed == old @swallowed and every thing in old @things { @things.has(thing) }

  ripe = @wisps.filter(wisp => wisp.age + elapsed >= faint_time)
  @wisps = @wisps.filter_map(wisp => wisp.older_by(elapsed))
  prove every strand: Strand {
    @copies(strand) + ripe.count(it => it.strand == strand) <= (old self).copies(strand)
  } by {
    ripens_or_ages(old @wisps, elapsed, strand)
  }

  for at, wisp in ripe {
    invariant @strands == old @strands + ripe[..at].map(it => it.strand)
    invariant every strand: Strand {
      @copies(strand) + ripe[at..].count(it => it.strand == strand) <= (old self).copies(strand)
    }

    @hold(wisp.strand)
  }

  // The prover can do without these two steps, but only by a long search.
  prove @strands == old @strands + ripe.map(it => it.strand)
  prove every wisp in ripe { @strands.has(wisp.strand) }
}

// Each wisp either ripens or gets older, and none does both.
proof fn ripens_or_ages(wisps: [Wisp], elapsed: u16, strand: Strand) {
  claim wisps.count(it => it.strand == strand)
    == wisps.filter(wisp => wisp.age + elapsed >= faint_time).count(it => it.strand == strand)
      + wisps.filter_map(wisp => wisp.older_by(elapsed)).count(it => it.strand == strand)
}

fn Wisp.older_by(self, elapsed: u16) -> Wisp? {
  if @age + elapsed >= faint_time { return none }
  Wisp { strand: @strand, age: @age + elapsed }
}

fn Web.hold(edit self, strand: Strand) {
  proved require @things.has(strand.from) and not @swallowed.has(strand.to)
  proved require @copies(strand) == 0 and @copies(strand.reversed()) == 0
  proved require strand.from != strand.to
  claim @strands == old @strands + [strand]
  claim @wisps == old @wisps and @swallowed == old @swallowed
  claim every thing in old @things { @things.has(thing) }

  @strands.push(strand)
  if not @things.has(strand.to) { @things.push(strand.to) }

  proof paths.paths_remain(old @strands, @strands)
  proof paths.path_goes_on(@strands, :pillow, strand.from, strand.to)
}

pub fn without(strands: [Strand], bitten: Strand) -> List<Strand> {
  claim every strand: Strand {
    result.has(strand) == (strands.has(strand) and strand != bitten)
  }

  strands.filter(strand => strand != bitten)
}

// What a bite through this strand would swallow.
pub fn Web.hanging_by(self, strand: Strand) -> List<Thing> {
  claim every thing: Thing {
    result.has(thing) == (@things.has(thing) and not has_path(without(@strands, strand), thing))
  }

  claim every thing: Thing {
    result.count(it => it == thing) <= @things.count(it => it == thing)
  }

  tied = paths.tied_things(without(@strands, strand))
  @things.filter(thing => not tied.has(thing))
}

// The rule of a bite, given the web before and after it, and the meal that the tapir got.
pub spec fn is_bite(before: Web, bitten: Strand, meal: [Thing], after: Web) -> Bool {
  swallows_just_the_loose(before, bitten, meal, after)
    and cuts_just_one(before, bitten, meal, after)
}

// The tapir swallows exactly the things that are left with no path to the pillow.
spec fn swallows_just_the_loose(before: Web, bitten: Strand, meal: [Thing], after: Web) -> Bool {
  after.swallowed == before.swallowed + meal and every thing: Thing {
    meal.has(thing)
        == (before.things.has(thing) and not has_path(without(before.strands, bitten), thing))
      and after.things.has(thing) == (before.things.has(thing) and not meal.has(thing))
  }
}

// The bitten strand is cut. Any other goes only if the things at both of its ends are swallowed.
spec fn cuts_just_one(before: Web, bitten: Strand, meal: [Thing], after: Web) -> Bool {
  every strand: Strand {
    after.strands.has(strand)
      == (before.strands.has(strand)
        and strand != bitten
        and not (meal.has(strand.from) and meal.has(strand.to)))
  }
}

// If a bite swallows anything, it swallows an end of the strand. Otherwise no strand would lead out
// of what's left, and so no path could have reached the meal.
pub proof fn an_end_goes(before: Web, bitten: Strand, meal: [Thing], after: Web) {
  require is_bite(before, bitten, meal, after)
  claim meal.is_empty() or meal.has(bitten.from) or meal.has(bitten.to)

  if not meal.is_empty() and not meal.has(bitten.from) and not meal.has(bitten.to) {
    paths.path_starts(after.strands, :pillow)
    paths.paths_stay_inside(before.strands, :pillow, after.things)
    prove not meal.has(meal[0])
  }
}

// Returns what was swallowed.
pub fn Web.bite(edit self, bitten: Strand) -> List<Thing> {
  claim is_bite(old self, bitten, result, self)

  // There are no surprises: it's just what the player was warned of, and never the pillow.
  claim result == old @hanging_by(bitten) and not result.has(:pillow)

  // One end of the strand always stays, for the snout to go back to.
  claim not (result.has(bitten.from) and result.has(bitten.to))

  // A faint strand fades if either of its ends is swallowed, and otherwise goes on growing.
  claim every wisp: Wisp {
    @wisps.has(wisp)
      == ((old @wisps).has(wisp)
        and not result.has(wisp.strand.from)
        and not result.has(wisp.strand.to))
  }

  spec cut = without(@strands, bitten)
  proof paths.path_starts(cut, :pillow)
  proof paths.ends_agree(cut, :pillow)

  loose = @hanging_by(bitten)
  @things.retain(thing => not loose.has(thing))
  @strands.retain(strand => strand != bitten and not loose.has(strand.from))
  @wisps.retain(wisp => not loose.has(wisp.strand.from) and not loose.has(wisp.strand.to))
  @swallowed.extend(loose)

  proof paths.paths_remain(cut, @strands)
  proof paths.paths_stay_inside(@strands, :pillow, @things)
  prove not (loose.has(bitten.from) and loose.has(bitten.to)) by {
    if loose.has(bitten.from) and loose.has(bitten.to) {
      paths.paths_stay_inside(old @strands, :pillow, @things)
    }
  }

  loose
}
