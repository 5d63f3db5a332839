import ./helpers { strand }

expect tied_things([]) == [:pillow]

test "a strand ties both ways, in whatever order the strands are listed" {
  strands = [strand(:wolf, :cake), strand(:cake, :pillow)]
  expect tied_things(strands) == [:pillow, :cake, :wolf]
}

test "a ring of things doesn't hold itself up" {
  ring = [strand(:wolf, :cake), strand(:cake, :kite), strand(:kite, :wolf)]
  expect tied_things(ring) == [:pillow]
}
