// One night, from midnight until morning: the web, what grows in it, and the snout that bites it.
import random { Rng }
import ./paths { Strand }
import ./snout { Leg, Trail }
import ./things { Thing }
import ./weaver { Weaver }
import ./web { Web }
import ./week { Day, night_length }

// The tapir can't bite with its mouth full.
pub const chew_time = 1100

pub type Snout =
  | sniffing(leg: Leg, time: Int)
  | chewing(at: Thing, time: Int)
  // There's no strand at all, so it waits by the pillow for one to grow.
  | idle

pub type Night {
  pub readonly day: Day,
  pub readonly web: Web,
  pub readonly weaver: Weaver,
  pub readonly snout: Snout,
  pub readonly time: Int,
  trail: Trail,
  rng: Rng,
}
  // The snout only ever touches a strand that holds.
  claim if @snout is :sniffing(leg, _) { @web.strands.has(leg.strand) }

pub fn Night.new(day: Day, seed: Int) -> Night {
  var weaver = Weaver(day, seed)
  dream = weaver.opening_web()
  var night = Night {
    day,
    web: dream,
    weaver,
    snout: :idle,
    time: 0,
    trail: Trail(),
    rng: random.stream(seed, 1),
  }

  night.wander(0, none)
  night
}

pub fn Night.is_over(self) -> Bool { @time >= night_length }

// The strand that a press would bite.
pub fn Night.touched(self) -> Strand? {
  claim if result is some(strand) { @snout is :sniffing(leg, _) and leg.strand == strand }
  claim (result is not none) == (@snout is :sniffing(..) and @time < night_length)

  if @snout is :sniffing(leg, _) and not @is_over() { leg.strand } else { none }
}

// Bites the strand that the snout is touching, if any, and returns what was swallowed.
pub fn Night.bite(edit self) -> List<Thing>? {
  claim (result is none) == (old @touched() is none)
  claim if result is none { identical(self, old self) }
  claim if old @touched() is some(bitten) and result is some(meal) {
    (old @web).strands.has(bitten) and web.is_bite(old @web, bitten, meal, @web)
  }

  // However fast the presses come, the next one finds the tapir chewing.
  claim @touched() is none

  bitten = try @touched()
  meal = @web.bite(bitten)
  @snout = :chewing(if meal.has(bitten.from) { bitten.to } else { bitten.from }, 0)
  meal
}

pub fn Night.advance(edit self, elapsed: u16, lure: Strand?) {
  // No strand holds unless it has already been faint for its full time.
  claim every strand in @web.strands {
    (old @web).strands.has(strand) or any wisp in (old @web).wisps {
      wisp.strand == strand and wisp.age + elapsed >= web.faint_time
    }
  }

  claim every wisp in @web.wisps {
    wisp.age == 0
      or any was in (old @web).wisps { was.strand == wisp.strand and wisp.age <= was.age + elapsed }
  }

  // Without a bite, nothing is cut and nothing is swallowed.
  claim every strand in (old @web).strands { @web.strands.has(strand) }
  claim @web.swallowed == (old @web).swallowed
  claim if old @is_over() { identical(self, old self) }

  if @is_over() { return }
  @time += elapsed
  @web.grow(elapsed)

  // allow(slow-guard): a web has only a few dozen strands to look through.
  if @weaver.propose(@web, @time) is some(strand) { @web.sprout(strand) }
  @wander(elapsed, lure)
}

// Moves the snout, and leaves the dream as it is.
pub fn Night.wander(edit self, elapsed: u16, lure: Strand?) {
  claim identical(@web, old @web) and @time == old @time

  // The snout hurries on its way to a lure, and slows down again once it's there.
  is_hurrying = lure is not none and lure != @touched()
  stride = if is_hurrying { Int(elapsed) * 3 / 2 } else { Int(elapsed) }
  @snout = match @snout {
    :sniffing(leg, time) if time + stride < @day.pace => :sniffing(leg, time + stride)
    :chewing(at, time) if time + elapsed < chew_time => :chewing(at, time + elapsed)
    else => {
      next = @trail.go_on(@web.strands, @snout.next_stop(), lure, edit @rng)
      if next is some(leg) { :sniffing(leg, 0) } else { :idle }
    }
  }
}

fn Snout.next_stop(self) -> Thing {
  match self {
    :sniffing(leg, _) => leg.end()
    :chewing(at, _) => at
    :idle => :pillow
  }
}
