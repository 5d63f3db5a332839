// The night's biggest slurp, which is all that the child hears of the tapir.
import ./night { Bite, Night }
import ./tally
import ./things { Thing }

// When it was, how many nightmares went down, and the thing that she places it by, if any.
pub data Slurp { time: Int, nightmares: Size, landmark: Thing? }

// The mouthful that earned the most points, and the earliest of several that tie.
pub fn biggest(tonight: Night) -> Slurp? {
  // There's one exactly if the night earned points.
  claim (result is none) == (tonight.points == 0)

  // It's one of tonight's bites. None earned more, and none before it earned as much.
  claim if result is some(heard) {
    any at in 0..tonight.bites.size {
      is_first_best(tonight.bites, at) and tells_of(heard, tonight.bites[at], tonight)
    }
  }

  // She never names a thing that was swallowed, then or later.
  claim if result is some(heard) and heard.landmark is some(thing) {
    tonight.web.things.has(thing) and not tonight.web.swallowed.has(thing)
  }

  best = try tonight.bites.max_by(bite => tally.worth(bite.meal))
  if tally.worth(best.meal) == 0 { return none }
  Slurp {
    time: best.time,
    nightmares: best.meal.size,
    landmark: landmark(best, tonight.web.things),
  }
}

spec fn is_first_best(bites: [Bite], at: Int) -> Bool {
  (every other in bites { other.earned() <= bites[at].earned() })
    and every earlier in 0..at { bites[earlier].earned() < bites[at].earned() }
}

// It has the bite's time and size, and the mouthful was all nightmares. The landmark is whichever
// end of the bitten strand is still in the dream, unless that's the pillow.
spec fn tells_of(heard: Slurp, bite: Bite, tonight: Night) -> Bool {
  heard.time == bite.time
    and heard.nightmares == bite.meal.size
    and heard.nightmares > 0
    and (every thing in bite.meal { thing.is_nightmare() })
    and every thing: Thing {
      (heard.landmark == thing)
        == (bite.strand.touches(thing) and tonight.web.things.has(thing) and thing != :pillow)
    }
}

// The thing that the mouthful hung from. A later bite may have swallowed that too, and then the
// story can't mention it.
fn landmark(bite: Bite, survivors: [Thing]) -> Thing? {
  holder = if bite.meal.has(bite.strand.to) { bite.strand.from } else { bite.strand.to }
  if holder != :pillow and survivors.has(holder) { holder } else { none }
}
