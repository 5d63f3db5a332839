import ./helpers { strand }

// The pillow, the cake and the kite make a ring, and the wolf and then the bat hang from the kite.
const strands: List<Strand> = [
  Strand { from: :pillow, to: :cake },
  Strand { from: :pillow, to: :kite },
  Strand { from: :cake, to: :kite },
  Strand { from: :kite, to: :wolf },
  Strand { from: :wolf, to: :bat },
]

// Where the snout is after each of its first legs from the pillow.
fn walk(count: Int, lure: Strand?, seed: Int) -> List<Thing> {
  var trail = Trail(), rng = random.new(seed), at = Thing.pillow, stops = List<Thing>()
  for _ in 0..count {
    leg = trail.go_on(strands, at, lure, edit rng) else panic("the snout is stuck")
    at = leg.end()
    stops.push(at)
  }

  stops
}

test "a lured snout takes the shortest way, and turns round only at a dead end" (seed: u8) {
  expect walk(5, strand(:wolf, :bat), seed) == [:kite, :wolf, :bat, :wolf, :kite]
}

test "left alone, the snout gets everywhere" (seed: u8) {
  stops = walk(10, none, seed)
  expect [Thing.cake, :kite, :wolf, :bat].all(thing => stops.has(thing))
}

test "a lure on a strand that's gone is ignored" (seed: u8) {
  expect walk(10, strand(:cake, :whale), seed) == walk(10, none, seed)
}

test "there's no way on from a bare pillow" {
  var trail = Trail(), rng = random.new(1)
  expect trail.go_on([], :pillow, none, edit rng) is none
}
