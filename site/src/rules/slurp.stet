// The night's biggest slurp, which is all that the child hears of the tapir.
import ./night { Bite, Night }
import ./tally
import ./things { Thing }

// When it was, how many nightmares went down, and the thing that she places it by, if any.
pub data Slurp { time: Int, nightmares: Size, landmark: Thing? }

// The mouthful that earned the most points, and the earliest of several that tie.
pub fn biggest(tonight: Night) -> Slurp? {
  best = try tonight.bites.max_by(bite => tally.worth(bite.meal))
  if tally.worth(best.meal) == 0 { return none }
  Slurp {
    time: best.time,
    nightmares: best.meal.size,
    landmark: landmark(best, tonight.web.things),
  }
}

// The thing that the mouthful hung from. A later bite may have swallowed that too, and then the
// story can't mention it.
fn landmark(bite: Bite, survivors: [Thing]) -> Thing? {
  holder = if bite.meal.has(bite.strand.to) { bite.strand.from } else { bite.strand.to }
  if holder != :pillow and survivors.has(holder) { holder } else { none }
}
