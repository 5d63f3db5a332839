fn Night.run_for(edit self, time: Int) {
  for _ in 0..time / 100 { @advance(100, none) }
}

test "a press bites the strand that the snout is on, and the next must wait for it to chew" {
  var night = Night(:monday, 1)
  touched = night.touched() else panic("the snout starts on a strand")
  loose = night.web.hanging_by(touched)
  expect night.bite() == loose and not night.web.strands.has(touched)

  night.run_for(chew_time - 100)
  expect night.bite() is none
}

test "after a bite that frees nothing, the snout chews where it was heading, and goes on" {
  (time, from, to, next) =
    each((1600, Thing.whale, Thing.kite, Thing.pillow), (3000, :kite, :pillow, :staircase))
  var night = Night(:monday, 2)
  night.run_for(time)
  expect night.snout is :sniffing(bitten, _) and bitten.start() == from and bitten.end() == to
  expect night.bite() == [] and night.snout == :chewing(to, 0)
  night.run_for(chew_time)
  expect night.snout is :sniffing(leg, 0) and leg.start() == to and leg.end() == next
}

test "after a bite that frees what it was heading for, the snout chews at the other end" {
  var night = Night(:monday, 1)
  night.run_for(500)
  expect night.snout.next_stop() == :storm
  expect night.bite() == [:storm] and night.snout == :chewing(:pillow, 0)
}

test "the night ends at six, and then nothing can be bitten" (day: Day) {
  var night = Night(day, 1)
  night.run_for(71_900)
  expect not night.is_over() and night.touched() is not none
  night.run_for(100)
  expect night.is_over() and night.bite() is none and night.web.wisps.is_empty()
}

test "left alone, all of Monday's things arrive and extra strands grow" {
  var night = Night(:monday, each(1, 2, 3))
  night.run_for(night_length)
  expect night.web.things.size == 1 + 8 + 6 and night.web.strands.size > 14 + 5
}

test "after the whole dream is eaten, the snout waits for a new one and sets off again" {
  var night = Night(:monday, 1)
  while not night.web.strands.is_empty() {
    _ = night.bite()
    night.wander(chew_time, none)
  }

  expect night.snout is :idle and night.web.things == [:pillow] and night.bite() is none
  night.run_for(7000)
  expect night.touched() is not none
}

test "whenever the presses come, the snout stays with what's left" (
  day: Day,
  seed: u16,
  waits: List<u8>,
) {
  var night = Night(day, seed)
  for tenths in waits[..min(waits.size, 12)] {
    night.run_for(Int(tenths) % 40 * 100)
    _ = night.bite()
    expect night.web.things.has(night.snout.next_stop())
    expect (night.snout is :idle) == night.web.strands.is_empty() or night.snout is :chewing(..)
  }
}

test "each new strand holds in the first frame that's three seconds after it sprouted" {
  var night = Night(each(Day.monday, Day.sunday), 1)
  frame: u16 = each(16, 33, 100)
  var sprouted = Map<Strand, Int>()
  while night.time < 20_000 {
    night.advance(frame, none)
    for wisp in night.web.wisps { _ = sprouted.get_or_insert(wisp.strand, night.time) }
    for strand, time in sprouted {
      expect night.web.strands.has(strand) == (night.time >= time + 3000)
    }
  }

  expect sprouted.count((strand, _) => night.web.strands.has(strand)) >= 4
}

test "in any opening web, the snout gets everywhere, and turns round only at a dead end" (
  day: Day,
  seed: u16,
) {
  var night = Night(day, seed), sniffed = Set<Strand>()
  strands = copy night.web.strands
  for _ in 0..8 * strands.size {
    :sniffing(leg, 0) = copy night.snout else panic("it should be setting off along a strand")
    sniffed.add(leg.strand)
    night.wander(u16(day.pace - 1), none)
    expect night.touched() == leg.strand
    night.wander(1, none)
    is_dead_end = strands.count(it => it.touches(leg.end())) == 1
    expect (night.touched() == leg.strand) == is_dead_end
  }

  expect sniffed.size == strands.size
}

test "on any night, things and extra strands keep growing, and none is still faint at six" (
  day: Day,
  seed: u16,
  bite_gap: u8,
) {
  set_time_limit(120s)
  var night = Night(day, seed), buds = Set<Thing>(), extras = Set<Strand>()
  for frame in 1..=720 {
    night.advance(100, none)

    // The opening is left alone, so that there's always something to grow on.
    if frame > 250 and frame % (Int(bite_gap) + 1) == 0 { _ = night.bite() }
    for wisp in night.web.wisps {
      (from, to) = (wisp.strand.from, wisp.strand.to)
      expect night.weaver.perch(from).is_beside(night.weaver.perch(to))
      if night.web.things.has(to) { extras.add(wisp.strand) } else { buds.add(to) }
    }
  }

  expect night.is_over() and night.web.wisps.is_empty()
  expect buds.size >= 2 and extras.size >= 2
}

fn has_room_for_extra(night: Night) -> Bool {
  night.web.things.any(one => night.web.things.any(other => {
    night.weaver.perch(one).is_beside(night.weaver.perch(other)) and not night.web.joins(one, other)
  }))
}

test "while two neighbors have no strand, the next is never late, up to the last three seconds" (
  day: Day,
  seed: u16,
  bite_gap: u8,
) {
  set_time_limit(120s)
  var night = Night(day, seed), waiting_since = 0
  for frame in 1..690 {
    had_room = has_room_for_extra(night)
    night.advance(100, none)
    if night.web.wisps.first_where(it => it.age == 0) is some(new) {
      // A bud that's due goes first, and takes a frame.
      is_bud = not night.web.things.has(new.strand.to)
      waiting_since = if is_bud { waiting_since + 100 } else { night.time }
    }

    if not had_room { waiting_since = night.time }
    expect night.time - waiting_since <= day.extra_gap
    if frame % (Int(bite_gap) + 1) == 0 { _ = night.bite() }
  }
}
