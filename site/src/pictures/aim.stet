// Which strand the player means, by a point or by a direction.
import ../rules/paths { Strand }
import ./curve { Point }
import ./stage { Sky }

// Further than this from every strand, the firefly lures the snout nowhere.
const reach = 110.0

pub fn strand_near(sky: Sky, strands: [Strand], at: Point) -> Strand? {
  nearest = try strands.min_by(strand => gap(sky, strand, at))
  if gap(sky, nearest, at) <= reach { nearest } else { none }
}

// The very ends are left out, since other strands meet there too.
fn gap(sky: Sky, strand: Strand, at: Point) -> F64 {
  line = sky.curve(strand)
  var least = (line.at(0.5) - at).length()
  for step in 6..=34 {
    least = min(least, (line.at(F64(step) / 40.0) - at).length())
  }

  least
}

// The middle of the next strand in a direction, which is a step of length one. Each direction has a
// quarter of the sky, and takes the nearest strand there, so that no strand is always hopped over.
pub fn hop(sky: Sky, strands: [Strand], from: Point, direction: Point) -> Point? {
  middles = strands.map(strand => sky.curve(strand).at(0.5))
  nearest = try middles.min_by(middle => (middle - from).length())

  // The strand that the firefly is already on has drifted a little since it got there.
  here = if (nearest - from).length() < 40.0 { nearest } else { from }
  ahead = middles.filter(middle => (middle - here).along(direction) > 10.0)
  ahead.min_by(middle => {
    step = middle - here
    is_off_course = step.along(direction.sideways()).abs() > step.along(direction)
    (is_off_course, step.length())
  })
}
