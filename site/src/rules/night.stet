// One night, from midnight until morning: the web, what grows in it, and the snout that bites it.
import random { Rng }
import ./paths { Strand }
import ./snout { Leg, Trail }
import ./tally
import ./things { Thing }
import ./weaver { Weaver }
import ./web { Web, Wisp }
import ./week { Day, night_length }

// The tapir can't bite with its mouth full.
pub const chew_time = 1100

pub type Snout =
  | sniffing(leg: Leg, time: Int)
  | chewing(at: Thing, time: Int)
  // There's no strand at all, so it waits by the pillow for one to grow.
  | idle

// A bite that landed: when by the night's clock, through which strand, and what it swallowed.
pub data Bite { time: Int, strand: Strand, meal: List<Thing> }

pub spec fn Bite.earned(self) -> Int {
  if every thing in @meal { thing.is_nightmare() } { @meal.size * @meal.size } else { 0 }
}

pub type Night {
  pub readonly day: Day,
  pub readonly web: Web,
  pub readonly weaver: Weaver,
  pub readonly snout: Snout,
  pub readonly time: Int,
  pub readonly points: Size,
  // Tonight's bites, with the latest last.
  pub readonly bites: List<Bite>,
  trail: Trail,
  rng: Rng,
}
  // The snout only ever touches a strand that holds.
  claim if @snout is :sniffing(leg, _) { @web.strands.has(leg.strand) }
  // It's never left out on something that was swallowed.
  claim @web.things.has(@snout.next_stop())
  // A new strand is faint for three seconds by the night's own clock. A bite takes no time, and
  // has its own claim about faint strands.
  claim every pub method except [bite] { nothing_holds_early(old self, self) }
  claim every pub method except [bite] { nothing_holds_late(old self, self) }
  // Without a bite, nothing is cut and nothing is swallowed.
  claim every pub method except [bite] { nothing_is_lost(old @web, @web) }
  // Points come only from a bite, and never go down.
  claim every pub method except [bite] { @points == old @points }
  claim every pub method { @points >= old @points }
  // Only a bite is remembered as one, and the bites account for all the points.
  claim every pub method except [bite] { @bites == old @bites }
  claim @points == @bites.sum(bite => bite.earned())
  // What a bite swallowed is gone for good, and it was at just one end of the strand.
  claim every bite in @bites {
    every thing in bite.meal { @web.swallowed.has(thing) }
  }
  claim every bite in @bites {
    bite.meal.is_empty() or bite.meal.has(bite.strand.from) != bite.meal.has(bite.strand.to)
  }
  // A night keeps its pace, and its stars go to the day that was played.
  claim every pub method { @day == old @day }

spec fn nothing_is_lost(before: Web, after: Web) -> Bool {
  after.swallowed == before.swallowed
    and (every strand in before.strands { after.strands.has(strand) })
    and every thing in before.things { after.things.has(thing) }
}

// The time on the night's clock at which a faint strand is to hold. The three seconds are written
// out, so that a slip in faint_time can't change the rule along with the code.
spec fn Night.due_time(self, wisp: Wisp) -> Int { @time - wisp.age + 3000 }

// A strand holds only once its time has come. That time is set when it sprouts, and never moves.
spec fn nothing_holds_early(before: Night, after: Night) -> Bool {
  (every strand in after.web.strands {
    before.web.strands.has(strand)
      or any was in before.web.wisps { was.strand == strand and before.due_time(was) <= after.time }
  })
    and every wisp in after.web.wisps {
      after.due_time(wisp) == after.time + 3000 or any was in before.web.wisps {
        was.strand == wisp.strand and before.due_time(was) == after.due_time(wisp)
      }
    }
}

// A faint strand holds as soon as its time has come, and until then it stays, with the same time.
spec fn nothing_holds_late(before: Night, after: Night) -> Bool {
  every was in before.web.wisps {
    if before.due_time(was) <= after.time {
      after.web.strands.has(was.strand)
    } else {
      any wisp in after.web.wisps {
        wisp.strand == was.strand and after.due_time(wisp) == before.due_time(was)
      }
    }
  }
}

pub fn Night.new(day: Day, seed: Int) -> Night {
  // It's midnight, nothing has been eaten, and all the strands already hold.
  claim result.day == day and result.time == 0 and result.points == 0
  claim result.web.wisps.is_empty() and result.web.swallowed.is_empty()
  claim result.bites.is_empty()

  var weaver = Weaver(day, seed)
  dream = weaver.opening_web()
  var night = Night {
    day,
    web: dream,
    weaver,
    snout: :idle,
    time: 0,
    points: 0,
    bites: [],
    trail: Trail(),
    rng: random.stream(seed, 1),
  }

  night.wander(0, none)
  night
}

pub fn Night.is_over(self) -> Bool { @time >= night_length }

// The strand that a press would bite.
pub fn Night.touched(self) -> Strand? {
  claim if result is some(strand) { @snout is :sniffing(leg, _) and leg.strand == strand }
  claim (result is not none) == (@snout is :sniffing(..) and @time < night_length)

  if @snout is :sniffing(leg, _) and not @is_over() { leg.strand } else { none }
}

// Bites the strand that the snout is touching, if any, and returns what was swallowed.
pub fn Night.bite(edit self) -> List<Thing>? {
  claim (result is none) == (old @touched() is none)
  claim if result is none { identical(self, old self) }
  claim if old @touched() is some(bitten) and result is some(meal) {
    (old @web).strands.has(bitten) and web.is_bite(old @web, bitten, meal, @web)
  }

  // It's remembered just as it happened, after those before it.
  claim if old @touched() is some(bitten) and result is some(meal) {
    @bites == old @bites + [Bite { time: @time, strand: bitten, meal }]
  }

  // Nightmares alone earn their number times itself, and a mouthful with a treat earns nothing.
  claim if result is some(meal) {
    if any thing in meal { not thing.is_nightmare() } {
      @points == old @points
    } else {
      @points == old @points + meal.size * meal.size
    }
  }

  // It takes no time, and a faint strand goes on as it was unless one of its ends is swallowed.
  claim @time == old @time
  claim if result is some(meal) {
    every wisp: Wisp {
      @web.wisps.has(wisp)
        == ((old @web).wisps.has(wisp)
          and not meal.has(wisp.strand.from)
          and not meal.has(wisp.strand.to))
    }
  }

  // However fast the presses come, the next one finds the tapir chewing.
  claim @touched() is none
  claim if old @touched() is some(bitten) { @snout is :chewing(at, 0) and bitten.touches(at) }

  // The snout turns back only if the thing that it was heading for is gone.
  claim (@snout.next_stop() == old @snout.next_stop()) == @web.things.has(old @snout.next_stop())

  bitten = try @touched()
  ahead = @snout.next_stop()
  behind = if ahead == bitten.to { bitten.from } else { bitten.to }
  meal = @web.bite(bitten)
  @points += tally.worth(meal)
  @bites.push(Bite { time: @time, strand: bitten, meal })
  proof web.an_end_goes(old @web, bitten, meal, @web)
  @snout = :chewing(if meal.has(ahead) { behind } else { ahead }, 0)
  meal
}

pub fn Night.advance(edit self, elapsed: u16, lure: Strand?) {
  // The clock keeps time until six.
  claim if old @time < 72_000 { @time == old @time + elapsed } else { identical(self, old self) }
  claim if old @time < 72_000 { snout_goes_on(old @snout, elapsed, self) }

  // No frame hangs the page, wherever the firefly is.
  claim terminates

  if @is_over() { return }
  @time += elapsed
  @web.grow(elapsed)
  if @weaver.propose(@web, @time) is some(strand) { @web.sprout(strand) }
  @wander(elapsed, lure)
}

// The snout chews for 1.1 seconds, and otherwise never stops while there's a strand to go along.
// It gets further along its strand, or sets off from the thing that it was heading for.
spec fn snout_goes_on(before: Snout, elapsed: u16, after: Night) -> Bool {
  if before is :chewing(at, time) and time + elapsed < 1100 {
    return after.snout is :chewing(still_at, later) and still_at == at and later == time + elapsed
  }

  // It stays on a strand for the day's pace, or two thirds of that in a hurry, so there's always
  // time to bite it.
  if before is :sniffing(was, time) and 2 * time + 3 * elapsed < 2 * after.day.pace {
    return after.snout is :sniffing(leg, later)
      and leg == was
      and time + elapsed <= later
      and 2 * later <= 2 * time + 3 * elapsed
  }

  match after.snout {
    :sniffing(leg, later) => (later == 0 and leg.start() == before.next_stop())
      or (before is :sniffing(was, time)
        and was == leg
        and time + elapsed <= later < after.day.pace)
    :chewing(..) => false
    :idle => after.web.strands.is_empty()
  }
}

// Moves the snout, and leaves the dream as it is.
pub fn Night.wander(edit self, elapsed: u16, lure: Strand?) {
  claim identical(@web, old @web) and @time == old @time
  claim snout_goes_on(old @snout, elapsed, self)

  // The snout hurries on its way to a lure, and slows down again once it's there.
  is_hurrying = lure is not none and lure != @touched()
  stride = if is_hurrying { Int(elapsed) * 3 / 2 } else { Int(elapsed) }
  @snout = match @snout {
    :sniffing(leg, time) if time + stride < @day.pace => :sniffing(leg, time + stride)
    :chewing(at, time) if time + elapsed < chew_time => :chewing(at, time + elapsed)
    else => {
      proof paths.is_never_alone(@web.strands, @snout.next_stop())
      next = @trail.go_on(@web.strands, @snout.next_stop(), lure, edit @rng)
      if next is some(leg) { :sniffing(leg, 0) } else { :idle }
    }
  }
}

fn Snout.next_stop(self) -> Thing {
  match self {
    :sniffing(leg, _) => leg.end()
    :chewing(at, _) => at
    :idle => :pillow
  }
}
