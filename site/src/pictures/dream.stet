// The web that floats over the bed.
import math { tau }
import ../rules/things { Thing }
import ../rules/web { Web, Wisp }
import ./curve { point }
import ./stage { Sky }

pub view Dream(dream: Web, sky: Sky) {
  for wisp in dream.wisps key wisp.strand { <FaintStrand wisp={wisp} sky={sky}/> }
  for strand in dream.strands key strand {
    <path
      class="strand"
      data-from={strand.from.noun}
      data-to={strand.to.noun}
      d={sky.curve(strand).svg()}
    />
  }

  <g transform="translate({sky.place(:pillow).svg()})">
    <circle r="26" fill="url(#glow)"/>
    <path class="knot" d="M 0 0 q -20 -14 -18 2 q 2 10 18 -2 q 20 -14 18 2 q -2 10 -18 -2"/>
  </g>
  for bud in dream.buds() {
    <g class="bud" data-thing={bud.noun} transform="translate({sky.place(bud).svg()})">
      <Bubble thing={bud}/>
    </g>
  }

  for thing in dream.things if thing != :pillow {
    <g class="thing" data-thing={thing.noun} transform="translate({sky.place(thing).svg()})">
      <Bubble thing={thing}/>
    </g>
  }
}

// A thin thread creeps along the dots, and the strand holds when it gets to the end.
view FaintStrand(wisp: Wisp, sky: Sky) {
  live path = sky.curve(wisp.strand).svg()
  live grown = F64(wisp.age) / F64(web.faint_time)

  <g class="wisp" data-from={wisp.strand.from.noun} data-to={wisp.strand.to.noun}>
    <path class="dots" d={@path}/>
    <path
      class="thread"
      d={@path}
      pathLength="1"
      stroke-dasharray="{(0.2 + 0.6 * @grown).to_fixed(3)} 1"
    />
  </g>
}

// A treat is round and bright and a nightmare is thorny and dark, so it takes no color to tell them
// apart.
pub view Bubble(thing: Thing) {
  <g class="bubble">
    if thing.is_nightmare() {
      <circle r="72" fill="url(#gloom)"/>
      <path
        d={thorny_outline()}
        fill="#1c0a24"
        stroke="#ff5c96"
        stroke-width="2.5"
        stroke-linejoin="round"
      />
    } else {
      <circle r="68" fill="url(#glow)"/>
      <circle r="42" fill="#fff4dc" stroke="#ffd98a" stroke-width="2.5"/>
    }
  </g>
}

fn thorny_outline() -> Text {
  thorn_count = 13
  step = tau / F64(thorn_count)
  var outline = "M 49 0"
  for i in 1..=thorn_count {
    (dip, tip) = ((F64(i) - 0.5) * step, F64(i) * step)
    outline.add(
      " Q {(point(dip.cos(), dip.sin()) * 35.0).svg()} {(point(tip.cos(), tip.sin()) * 49.0).svg()}"
    )
  }

  outline
}
