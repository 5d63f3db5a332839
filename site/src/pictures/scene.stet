// The whole picture, from the back to the front.
import math { tau }
import ../rules/night { Night }
import ../rules/snout { Leg }
import ./bed { Bed }
import ./curve { Point }
import ./dream { Dream }
import ./room { Room }
import ./stage { Sky }
import ./tapir { Nose, Snout, Tapir }

pub view Scene(tonight: Night, sky: Sky) {
  live line = tapir.snout_line(snout_tip(tonight, sky), sky.time)

  <Room stage={sky.stage} dawn={0.0}/>
  <Bed is_awake={false} is_uneasy={tonight.web.things.any(thing => thing.is_nightmare())}/>
  <Snout line={@line} lump={none}/>
  <Tapir belly={tonight.web.swallowed} is_content={false}/>
  <Dream dream={tonight.web} sky={sky} touched={tonight.touched()}/>
  <Nose line={@line}/>
}

fn snout_tip(tonight: Night, sky: Sky) -> Point {
  match tonight.snout {
    :sniffing(leg, time) => sky.curve(leg.strand).at(share_along(leg, time, tonight.day.pace))
    :chewing(at, _) => sky.place(at)
    :idle => sky.place(:pillow)
  }
}

// The snout hurries across the things and lingers between them, where it's plain which strand it's
// on.
fn share_along(leg: Leg, time: Int, pace: Int) -> F64 {
  even = F64(time) / F64(pace)
  eased = even + 0.1 * (even * tau).sin()
  if leg.is_forward { eased } else { 1.0 - eased }
}
