// The firefly, which the player moves and the snout follows when it comes to a fork.
import ./game
import ./layout
import ./pictures/aim
import ./pictures/curve { point }
import ./pictures/stage { Spot }

var spot: Spot? = none

live place = @spot.map(it => layout.frame.point_of(it))

pub live lure = if @place is some(at) {
  aim.strand_near(layout.sky, game.tonight.web.strands, at)
} else {
  none
}

pub fn follow(event: PointerEvent) {
  @spot = layout.frame.spot_at(layout.frame.corner() + point(event.x, event.y) / layout.frame.scale)
}

pub fn hop(x: F64, y: F64) {
  from = @place else layout.sky.place(:pillow)
  to = aim.hop(layout.sky, game.tonight.web.strands, from, point(x, y)) else from
  @spot = layout.frame.spot_at(to)
}

pub fn dismiss() { @spot = none }

pub view Firefly() {
  if @place is some(at) {
    <g class="firefly" style.translate="{at.x.round()}px {at.y.round()}px">
      <FireflyFigure/>
    </g>
  }
}

pub view FireflyFigure() {
  <circle r="30" fill="#e4ff7a" opacity="0.12"/>
  <circle r="17" fill="#e4ff7a" opacity="0.25"/>
  <ellipse cx="-8" cy="-8" rx="9" ry="4.5" fill="#fff" opacity="0.75" transform="rotate(14)"/>
  <ellipse cx="8" cy="-8" rx="9" ry="4.5" fill="#fff" opacity="0.75" transform="rotate(-14)"/>
  <ellipse rx="6.5" ry="8" fill="#e4ff7a"/>
  <circle cy="-10" r="4.5" fill="#8a6a3c"/>
}
