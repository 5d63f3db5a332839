// The firefly, which the player moves and the snout follows when it comes to a fork.
import ./game
import ./layout
import ./pictures/aim
import ./pictures/curve { Point, point }
import ./pictures/stage { Sky, Stage }

// Where the firefly was put, in the picture as it was then.
data Landing { at: Point, stage: Stage }

var landing: Landing? = none

live place = @landing.map(it => layout.stage.point_of(it.stage.spot_at(it.at)))

// This goes by the picture that the player aimed at, since in one of another shape a different
// strand may be the nearest.
pub live lure = if @landing is some(it) {
  aim.strand_near(Sky { ..layout.sky, stage: it.stage }, game.tonight.web.strands, it.at)
} else {
  none
}

fn land(at: Point) { @landing = Landing { at, stage: layout.stage } }

pub fn follow(event: PointerEvent) {
  land(layout.stage.corner() + point(event.x, event.y) / layout.stage.scale)
}

pub fn hop(x: F64, y: F64) {
  from = @place else layout.sky.place(:pillow)
  land(aim.hop(layout.sky, game.tonight.web.strands, from, point(x, y)) else from)
}

pub fn dismiss() { @landing = none }

pub view Firefly() {
  if @place is some(at) {
    <g class="firefly" style.translate="{at.x.round()}px {at.y.round()}px">
      <FireflyFigure/>
    </g>
  }
}

pub view FireflyFigure() {
  <circle r="30" fill="#e4ff7a" opacity="0.12"/>
  <circle r="17" fill="#e4ff7a" opacity="0.25"/>
  <ellipse cx="-8" cy="-8" rx="9" ry="4.5" fill="#fff" opacity="0.75" transform="rotate(14)"/>
  <ellipse cx="8" cy="-8" rx="9" ry="4.5" fill="#fff" opacity="0.75" transform="rotate(-14)"/>
  <ellipse rx="6.5" ry="8" fill="#e4ff7a"/>
  <circle cy="-10" r="4.5" fill="#8a6a3c"/>
}
