import ./week { Day }

// Plays until morning, with a bite at each of these times.
fn played(day: Day, seed: Int, times: [Int]) -> Night {
  var tonight = Night(day, seed)
  while not tonight.is_over() {
    tonight.advance(100, none)
    if times.has(tonight.time) { expect tonight.bite() is not none }
  }

  tonight
}

fn heard(time: Int, nightmares: Size, landmark: Thing?) -> Slurp {
  Slurp { time, nightmares, landmark }
}

test "the biggest slurp is the mouthful that earned the most, whether it came first or last" {
  expect biggest(played(:wednesday, 2, [2700])) == heard(2700, 4, :staircase)
  expect biggest(played(:wednesday, 2, [2700, 17_500])) == heard(2700, 4, :staircase)
  expect biggest(played(:wednesday, 2, [6200, 8900])) == heard(8900, 3, :staircase)
  expect biggest(played(:monday, 1, [1000, 7600])) == heard(7600, 2, :teapot)
}

test "of two that tie it's the earlier, and the pillow is nothing to place it by" {
  expect biggest(played(:monday, 1, [1000])) == heard(1000, 1, none)
  expect biggest(played(:monday, 1, [5300])) == heard(5300, 1, :teapot)
  both = played(:monday, 1, [1000, 5300])
  expect both.points == 2 and biggest(both) == heard(1000, 1, none)
}

test "a mouthful with a treat in it is no slurp, however large, and a nightmare can be a landmark" {
  expect biggest(played(:thursday, 8, [])) is none
  expect biggest(played(:thursday, 8, [5500, 7000])) is none
  expect biggest(played(:thursday, 8, [5500, 7000, 18_600])) == heard(18_600, 1, :storm)
}

test "a thing that was swallowed later is nothing to place it by" {
  expect biggest(played(:monday, 1, [7000])) == heard(7000, 1, :snake)
  later = played(:monday, 1, [7000, 8500])
  expect later.web.swallowed == [:spider, :snake] and biggest(later) == heard(7000, 1, none)
}

test "on any night, it's the first bite that raised the points the most" (
  day: Day,
  seed: u16,
  waits: List<u8>,
) {
  set_time_limit(120s)
  var tonight = Night(day, seed), most = 0, expected: Slurp? = none
  for tenths in waits[..min(waits.size, 12)] {
    for _ in 0..Int(tenths) % 40 { tonight.advance(100, none) }
    bitten = tonight.touched() else continue
    before = tonight.points
    meal = tonight.bite() else panic("a strand was touched")
    if tonight.points - before > most {
      most = tonight.points - before
      [stayed] = [bitten.from, bitten.to].filter(end => tonight.web.things.has(end))
        else panic("just one end stays")
      expected = heard(tonight.time, meal.size, if stayed == :pillow { none } else { stayed })
    }

    if edit expected is some(slurp) and meal.any(thing => thing == slurp.landmark) {
      slurp.landmark = none
    }

    expect biggest(tonight) == expected
  }
}
