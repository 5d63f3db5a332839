// The picture of each thing, and the bubble that it floats in.
import math { tau }
import ../rules/things { Thing }
import ./curve { point }
import ./nightmares
import ./treats

pub view Figure(thing: Thing) {
  <g data-figure={thing.noun} stroke-linecap="round" stroke-linejoin="round">
    match thing {
      :pillow => {}
      :cake => <treats.Cake/>
      :staircase => <treats.Staircase/>
      :whale => <treats.Whale/>
      :balloon => <treats.Balloon/>
      :kitten => <treats.Kitten/>
      :boat => <treats.Boat/>
      :teapot => <treats.Teapot/>
      :ice_cream => <treats.IceCream/>
      :kite => <treats.Kite/>
      :sandcastle => <treats.Sandcastle/>
      :rabbit => <treats.Rabbit/>
      :rocket => <treats.Rocket/>
      :monster => <nightmares.Monster/>
      :wolf => <nightmares.Wolf/>
      :spider => <nightmares.Spider/>
      :ghost => <nightmares.Ghost/>
      :wardrobe => <nightmares.Wardrobe/>
      :storm => <nightmares.Storm/>
      :clock => <nightmares.Clock/>
      :bat => <nightmares.Bat/>
      :snake => <nightmares.Snake/>
    }
  </g>
}

// A treat is round and bright and a nightmare is thorny and dark, so it takes no color to tell them
// apart.
pub view Bubble(thing: Thing) {
  if thing.is_nightmare() {
    <circle r="72" fill="url(#gloom)"/>
    <path
      d={thorny_outline()}
      fill="#1c0a24"
      stroke="#ff5c96"
      stroke-width="2.5"
      stroke-linejoin="round"
    />
  } else {
    <circle r="68" fill="url(#glow)"/>
    <circle r="42" fill="#fff4dc" stroke="#ffd98a" stroke-width="2.5"/>
  }

  <Figure thing={thing}/>
}

fn thorny_outline() -> Text {
  thorn_count = 13
  step = tau / F64(thorn_count)
  var outline = "M 51 0"
  for i in 1..=thorn_count {
    (dip, tip) = ((F64(i) - 0.5) * step, F64(i) * step)
    outline.add(
      " Q {(point(dip.cos(), dip.sin()) * 37.0).svg()} {(point(tip.cos(), tip.sin()) * 51.0).svg()}"
    )
  }

  outline
}
