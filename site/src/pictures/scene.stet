// The whole picture, from the back to the front.
import math { tau }
import ../rules/knots { Knot }
import ../rules/night { Night }
import ../rules/paths { Strand }
import ../rules/snout { Leg }
import ../rules/things { Thing }
import ../rules/week
import ./bed { Bed }
import ./curve { Point }
import ./dream { Dream }
import ./gulp { Gain, Gulp, Slurp, Snap }
import ./marks { Marks }
import ./room { Room }
import ./stage { Sky }
import ./tapir { Nose, Snout, Tapir }

pub view Scene(tonight: Night, sky: Sky, hanging: [Thing], latest: Gulp?, lure: Strand?) {
  live line = if tonight.is_over() {
    tapir.resting_line
  } else {
    tapir.snout_line(snout_tip(tonight, sky, latest), sky.time)
  }

  live all_knots: List<Knot> = if tonight.is_over() { [] } else { knots.all_in(tonight.web) }
  live is_uneasy = tonight.web.things.any(thing => thing.is_nightmare())

  <Room stage={sky.stage} dawn={dawn(tonight)}/>
  <Bed is_awake={tonight.is_over()} is_uneasy={@is_uneasy}/>
  <Snout line={@line} lump={latest?.lump()}/>
  <Tapir
    belly={tonight.web.swallowed}
    is_content={tonight.is_over() or latest?.lump() is not none}
  />
  if latest is some(bite) { <Snap latest={bite} sky={sky}/> }
  <Dream
    dream={tonight.web}
    all_knots={@all_knots}
    sky={sky}
    touched={tonight.touched()}
    hanging={hanging}
    lure={lure}
  />
  if latest is some(bite) { <Slurp latest={bite} sky={sky}/> }
  <Nose line={@line} size={if tonight.is_over() { 0.62 } else { 1.0 }}/>
  <Marks all_knots={@all_knots} sky={sky}/>
  if latest is some(bite) { <Gain latest={bite} sky={sky}/> }
}

// The sky pales through the last hour, as a warning, but stays dark enough to see faint strands.
fn dawn(tonight: Night) -> F64 {
  if tonight.is_over() { return 1.0 }
  last_hour = tonight.time - (week.night_length - week.hour_length)
  (0.3 * F64(max(last_hour, 0)) / F64(week.hour_length)).round_to(2)
}

fn snout_tip(tonight: Night, sky: Sky, latest: Gulp?) -> Point {
  match tonight.snout {
    :sniffing(leg, time) => sky.curve(leg.strand).at(share_along(leg, time, tonight.day.pace))
    :chewing(at, _) => latest?.tip(sky, at) else sky.place(at)
    :idle => sky.place(:pillow)
  }
}

// The snout hurries across the things and lingers between them, where it's plain which strand it's
// on.
pub fn share_along(leg: Leg, time: Int, pace: Int) -> F64 {
  even = F64(time) / F64(pace)
  eased = even + 0.1 * (even * tau).sin()
  if leg.is_forward { eased } else { 1.0 - eased }
}
