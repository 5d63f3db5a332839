import ../rules/night { Night }
import ../rules/week { Day }
import ./curve { point }
import ./stage { Stage }

fn can_hop_everywhere(day: Day, seed: Int, is_phone: Bool) -> Bool {
  tonight = Night(day, seed)
  stage = if is_phone { Stage.filling(390.0, 700.0) } else { Stage.filling(1280.0, 724.0) }
  hops_reach_all(tonight, Sky { stage, perches: tonight.weaver.perches, time: 0.0 })
}

fn hops_reach_all(tonight: Night, sky: Sky) -> Bool {
  var stops: List<Point> = [sky.place(:pillow)], done = 0
  while done < stops.size {
    for direction in [point(1.0, 0.0), point(-1.0, 0.0), point(0.0, 1.0), point(0.0, -1.0)] {
      next = hop(sky, tonight.web.strands, stops[done], direction) else continue
      if not stops.has(next) { stops.push(next) }
    }

    done += 1
  }

  lured = stops.filter_map(at => strand_near(sky, tonight.web.strands, at))
  tonight.web.strands.all(strand => lured.has(strand))
}

test "the arrow keys can get to every strand" (day: Day, seed: u8, is_phone: Bool) {
  expect can_hop_everywhere(day, seed, is_phone)
}

// Here a strand lies off to the side of all its neighbors, and was once always hopped over.
expect can_hop_everywhere(:wednesday, 67, false)

// Here two strands sway so close that one was once mistaken for the other.
expect can_hop_everywhere(:wednesday, 27, true)

test "pointing three quarters of the way along a long strand picks it, and not a shorter one" {
  tonight = Night(:monday, 14)
  sky = Sky { stage: Stage.filling(1280.0, 724.0), perches: tonight.weaver.perches, time: 0.0 }
  long = Strand { from: :pillow, to: :kite }
  expect strand_near(sky, tonight.web.strands, sky.curve(long).at(0.75)) == long
}

// The picture's size in a desktop's window, and in a phone's either way up, and at bedtime.
type Screen = desktop | upright | sideways | beside_bar | bedtime

fn sky_over(tonight: Night, screen: Screen, time: F64) -> Sky {
  stage = match screen {
    :desktop => Stage.filling(1280.0, 724.0)
    :upright => Stage.filling(390.0, 700.0)
    :sideways => Stage.filling(844.0, 314.0)
    :beside_bar => Stage.filling(644.0, 390.0)
    :bedtime => Stage.filling(820.0, 800.0, has_top_bar: false)
  }

  Sky { stage, perches: tonight.weaver.perches, time }
}

// Whether a bubble, or the bow on the pillow, hides this point of a strand.
fn is_hidden(sky: Sky, strand: Strand, at: Point) -> Bool {
  [strand.from, strand.to].any(end => (sky.place(end) - at).length() < 51.0)
}

test "pointing at any part of a strand that shows picks a strand that's under the pointer" (
  day: Day,
  seed: u8,
  seconds: u8,
  screen: Screen,
) {
  set_time_limit(120s)
  var tonight = Night(day, seed)
  for _ in 0..seconds % 72 { tonight.advance(1000, none) }
  sky = sky_over(tonight, screen, F64(seconds))
  for strand in tonight.web.strands {
    for step in 1..20 {
      at = sky.curve(strand).at(F64(step) / 20.0)
      if is_hidden(sky, strand, at) { continue }
      picked = strand_near(sky, tonight.web.strands, at) else panic("nothing was picked")

      // A lured strand is 4.5 wide.
      expect picked == strand
        or any i in 0..=400 { (sky.curve(picked).at(F64(i) / 400.0) - at).length() < 4.5 }
    }
  }
}

test "the arrow keys can get to every strand later in the night too" (
  day: Day,
  seed: u8,
  seconds: u8,
  screen: Screen,
) {
  set_time_limit(120s)
  var tonight = Night(day, seed)
  for _ in 0..seconds % 72 {
    tonight.advance(1000, none)
    if seed % 2 == 0 and tonight.time % 7000 == 0 { _ = tonight.bite() }
  }

  expect hops_reach_all(tonight, sky_over(tonight, screen, F64(seconds)))
}
