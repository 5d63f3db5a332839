import ./paths { Strand }
import ./things { Thing }
import ./web { Web }

pub fn strand(from: Thing, to: Thing) -> Strand { Strand { from, to } }

// A web in which all of these strands hold. Each has to start from something that's already there.
pub fn web_of(pairs: [(Thing, Thing)]) -> Web {
  var made = Web()
  for (from, to) in pairs {
    made.sprout(strand(from, to))
    made.grow(web.faint_time)
  }

  made
}

pub fn check_nothing(so_far: Web) {}

// A web that's grown from generated steps. Each tries a strand from one of the things so far, and
// lets just over half of the faint time pass, so that the latest strand is still faint.
pub fn random_web(steps: [(u8, Thing)], after_each_step: fn(Web) = check_nothing) -> Web {
  var made = Web()
  for (from, to) in steps {
    next = strand(made.things[Int(from) % made.things.size], to)
    if made.can_sprout(next) { made.sprout(next) }
    made.grow(1600)
    after_each_step(made)
  }

  made
}

// Steps that go only to a few things, so that they often make rings.
pub fn steps_among(few: [Thing], pairs: [(u8, u8)]) -> List<(u8, Thing)> {
  pairs.map(((from, to)) => (from, few[Int(to) % few.size]))
}
