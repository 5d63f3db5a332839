test "every perch is in the picture, with room to see the strands between them" {
  (wide, high) =
    each((1280.0, 724.0), (390.0, 700.0), (320.0, 480.0), (844.0, 314.0), (3440.0, 1300.0))
  stage = Stage.filling(wide, high)
  for perch in perches.all {
    at = stage.place(perch)
    expect at.x.abs() + 60.0 < stage.width / 2.0 and at.y - 60.0 > -stage.height
    expect perches.all.all(other => other == perch or (stage.place(other) - at).length() > 130.0)
  }
}

// The widest number is a pill, 62 up, whose round ends are 7 to each side and have a radius of 22.
// A bubble's thorns reach 51.
test "however things drift, a number is clear of the top bar and of every other thing's bubble" (
  seconds: u16,
) {
  (wide, high, has_top_bar) = each(
    (320.0, 306.0, false),
    (320.0, 358.0, false),
    (320.0, 492.0, true),
    (368.0, 270.0, true),
    (644.0, 390.0, true),
    (1280.0, 724.0, true),
  )
  stage = Stage.filling(wide, high, has_top_bar: has_top_bar)
  things = Thing.all.filter(thing => thing != :pillow)
  var placed = Map<Thing, Perch>()
  for at, perch in perches.all { placed[things[(at + seconds) % things.size]] = perch }
  sky = Sky { stage, perches: placed, time: F64(seconds) }
  for wearer, _ in placed {
    middle = sky.place(wearer) + point(0.0, -62.0)
    expect (middle.y - 22.0 + stage.height) * stage.scale >= if has_top_bar { 56.0 } else { 0.0 }
    for other, _ in placed {
      gap = sky.place(other) - middle
      expect other == wearer or (gap.x.abs() - 7.0).hypot(gap.y) >= 22.0 + 51.0
    }
  }
}
