// Where everything goes. The rules know only perches, so the same dream fits a window of any shape.
import ../rules/paths { Strand }
import ../rules/perches { Perch }
import ../rules/things { Thing }
import ./curve { Curve, Point, point }

// The least room that the bed and a whole dream need, in the picture's own units.
const least_width = 750.0
const least_height = 840.0

// The picture's origin is on the floor below the pillow, so everything in it has a negative y.
// The scale is in screen pixels to a unit.
pub data Stage { width: F64, height: F64, scale: F64, has_top_bar: Bool }

// Where the dream is tied to the pillow.
const bow = Point { x: 0.0, y: -208.0 }

pub fn Stage.filling(pixels_wide: F64, pixels_high: F64, has_top_bar: Bool = true) -> Stage {
  scale = max(min(pixels_wide / least_width, pixels_high / least_height), 0.1)
  Stage { width: pixels_wide / scale, height: pixels_high / scale, scale, has_top_bar }
}

pub fn Stage.corner(self) -> Point { point(-@width / 2.0, -@height) }

// The step from one column of perches to the next, and from one row up to the next.
fn Stage.spacing(self) -> Point {
  column_gap = min((@width / 2.0 - 66.0) / F64(perches.outer_column), 122.0)

  // The top row has room for its numbers, clear of the clock and the buttons, whose size is in
  // pixels.
  headroom = 100.0 + if @has_top_bar { 56.0 / @scale } else { 0.0 }
  row_gap = min((@height + bow.y - headroom) / F64(perches.top_row), 210.0)
  point(column_gap, -row_gap)
}

// A place among the perches, which means the same part of the dream in a window of any shape.
pub data Spot { column: F64, row: F64 }

pub fn Stage.spot_at(self, at: Point) -> Spot {
  Spot { column: (at.x - bow.x) / @spacing().x, row: (at.y - bow.y) / @spacing().y }
}

pub fn Stage.point_of(self, spot: Spot) -> Point {
  bow + point(spot.column * @spacing().x, spot.row * @spacing().y)
}

pub fn Stage.place(self, perch: Perch) -> Point {
  @point_of(Spot { column: F64(perch.column), row: F64(perch.row) })
}

// The dream at one moment, as it drifts. The time is in seconds.
pub data Sky { stage: Stage, perches: Map<Thing, Perch>, time: F64 }

pub fn Sky.place(self, thing: Thing) -> Point {
  perch = @perches.get(thing) else panic("a thing is given its perch when it buds")
  if thing == :pillow { return bow }

  // Each thing sits a little off its perch, so that the web doesn't look ruled. In a narrow
  // window there's little room for that sideways.
  leeway = ((@stage.width - least_width) / 60.0 + 2.0).clamp(2.0, 11.0)
  quirk = F64(Int(thing))
  offset = point((quirk * 12.9).sin() * leeway, (quirk * 7.3).cos() * 9.0)
  drift = point((@time * 0.6 + quirk).sin() * 3.0, (@time * 0.9 + quirk * 2.0).cos() * 5.0)
  @stage.place(perch) + offset + drift
}

pub fn Sky.curve(self, strand: Strand) -> Curve {
  (start, end) = (@place(strand.from), @place(strand.to))
  quirk = F64(Int(strand.from) * 5 + Int(strand.to))
  slack = (end - start).sideways() * ((end - start).length() * 0.2)
  Curve {
    start,
    start_handle: start.toward(end, 0.35) + slack * (quirk + @time * 0.5).sin(),
    end_handle: start.toward(end, 0.65) - slack * (quirk + 0.7 + @time * 0.5).sin(),
    end,
  }
}
