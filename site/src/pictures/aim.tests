import ../rules/night { Night }
import ../rules/week { Day }
import ./curve { point }
import ./stage { Stage }

fn can_hop_everywhere(day: Day, seed: Int, is_phone: Bool) -> Bool {
  tonight = Night(day, seed)
  frame = if is_phone { Stage.filling(390.0, 700.0) } else { Stage.filling(1280.0, 724.0) }
  sky = Sky { stage: frame, perches: tonight.weaver.perches, time: 0.0 }
  var stops: List<Point> = [sky.place(:pillow)], done = 0
  while done < stops.size {
    for direction in [point(1.0, 0.0), point(-1.0, 0.0), point(0.0, 1.0), point(0.0, -1.0)] {
      next = hop(sky, tonight.web.strands, stops[done], direction) else continue
      if not stops.has(next) { stops.push(next) }
    }

    done += 1
  }

  lured = stops.filter_map(at => strand_near(sky, tonight.web.strands, at))
  tonight.web.strands.all(strand => lured.has(strand))
}

test "the arrow keys can get to every strand" (day: Day, seed: u8, is_phone: Bool) {
  expect can_hop_everywhere(day, seed, is_phone)
}

// Here a strand lies off to the side of all its neighbors, and was once always hopped over.
expect can_hop_everywhere(:wednesday, 67, false)

// Here two strands sway so close that one was once mistaken for the other.
expect can_hop_everywhere(:wednesday, 27, true)

test "pointing three quarters of the way along a long strand picks it, and not a shorter one" {
  tonight = Night(:monday, 14)
  sky = Sky { stage: Stage.filling(1280.0, 724.0), perches: tonight.weaver.perches, time: 0.0 }
  long = Strand { from: :pillow, to: :kite }
  expect strand_near(sky, tonight.web.strands, sky.curve(long).at(0.75)) == long
}
