test "every perch is in the picture, with room to see the strands between them" {
  (wide, high) =
    each((1280.0, 724.0), (390.0, 700.0), (320.0, 480.0), (844.0, 314.0), (3440.0, 1300.0))
  stage = Stage.filling(wide, high)
  for perch in perches.all {
    at = stage.place(perch)
    expect at.x.abs() + 60.0 < stage.width / 2.0 and at.y - 60.0 > -stage.height
    expect perches.all.all(other => other == perch or (stage.place(other) - at).length() > 130.0)
  }
}
