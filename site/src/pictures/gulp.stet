// What a bite looks like: the strand snaps, what came loose is sucked in, and a lump goes down.
import ../rules/night { chew_time }
import ../rules/paths { Strand }
import ../rules/tally
import ../rules/things { Thing }
import ./curve { Point, point }
import ./figure { Bubble }
import ./stage { Sky }

// The latest bite. Its share says how far along the strand it was.
pub data Gulp { strand: Strand, share: F64, meal: List<Thing>, age: Int = 0 }

const slurp_time = 700
pub const gulp_time = 1600

// How far the gulp is through the part of it between two ages, from 0 to 1.
fn Gulp.progress(self, from: Int, to: Int) -> F64 {
  (F64(@age - from) / F64(to - from)).clamp(0.0, 1.0)
}

fn Gulp.site(self, sky: Sky) -> Point { sky.curve(@strand).at(@share) }

// The snout stays where it bit until it has slurped, and then draws back to what's left.
pub fn Gulp.tip(self, sky: Sky, next_stop: Thing) -> Point {
  @site(sky).toward(sky.place(next_stop), @progress(slurp_time, chew_time))
}

pub fn Gulp.lump(self) -> F64? {
  if @meal.is_empty() { return none }
  1.3 - 1.4 * @progress(slurp_time / 2, gulp_time)
}

// The two halves of the bitten strand spring back to its ends.
pub view Snap(latest: Gulp, sky: Sky) {
  live gap = latest.progress(0, slurp_time / 2)

  if @gap < 1.0 {
    <path
      d={sky.curve(latest.strand).svg()}
      pathLength="1"
      stroke-dasharray="{(latest.share * (1.0 - @gap)).to_fixed(3)} {@gap.to_fixed(3)} 1"
      fill="none"
      stroke="#fff"
      stroke-width="5"
    />
    <g
      transform="translate({latest.site(sky).svg()})"
      opacity={1.0 - @gap}
      stroke="#fff"
      stroke-width="4"
      stroke-linecap="round"
    >
      for ray in 0..8 {
        <path d="M {22.0 + 36.0 * @gap} 0 h 12" transform="rotate({ray * 45})"/>
      }
    </g>
  }
}

pub view Slurp(latest: Gulp, sky: Sky) {
  live pull = latest.progress(0, slurp_time).powi(2)

  for thing in latest.meal if @pull < 1.0 {
    at = sky.place(thing).toward(latest.site(sky), @pull)
    <g
      class="slurped"
      transform="translate({at.svg()}) rotate({@pull * 300.0}) scale({1.0 - 0.9 * @pull})"
    >
      <Bubble thing={thing}/>
    </g>
  }
}

// What the mouthful earned floats up from the bite, and fades.
pub view Gain(latest: Gulp, sky: Sky) {
  live points = tally.worth(latest.meal)
  live at = latest.site(sky) + point(0.0, -20.0 - 30.0 * latest.progress(0, gulp_time))

  if @points > 0 {
    <text
      class="gain"
      transform="translate({@at.svg()})"
      opacity={1.0 - latest.progress(chew_time, gulp_time)}
    >
      "+{@points}"
    </text>
  }
}
