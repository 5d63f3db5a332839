import ./paths { Strand }
import ./things { Thing }
import ./web { Web }

pub fn strand(from: Thing, to: Thing) -> Strand { Strand { from, to } }

// A web in which all of these strands hold. Each has to start from something that's already there.
pub fn web_of(pairs: [(Thing, Thing)]) -> Web {
  var made = Web()
  for (from, to) in pairs {
    made.sprout(strand(from, to))
    made.grow(web.faint_time)
  }

  made
}
