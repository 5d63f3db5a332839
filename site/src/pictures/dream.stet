// The web that floats over the bed.
import ../rules/knots { Knot }
import ../rules/paths { Strand }
import ../rules/things { Thing }
import ../rules/web { Web, Wisp }
import ./figure { Bubble }
import ./stage { Sky }

// The strand that the snout is touching is lit, and so is everything that hangs by it.
pub view Dream(
  dream: Web,
  all_knots: [Knot],
  sky: Sky,
  touched: Strand?,
  hanging: [Thing],
  lure: Strand?,
) {
  live threads = all_knots.flat_map(knot => copy knot.threads)

  for wisp in dream.wisps key wisp.strand { <FaintStrand wisp={wisp} sky={sky}/> }

  // A thread stays pink under the firefly, whose light goes round it.
  if lure is some(strand) and lure != touched and @threads.has(strand) {
    <path class="firelight" d={sky.curve(strand).svg()}/>
  }

  for strand in dream.strands key strand {
    <path
      class="strand"
      class.thread={@threads.has(strand)}
      class.lured={strand == lure}
      class.touched={strand == touched}
      data-from={strand.from.noun}
      data-to={strand.to.noun}
      d={sky.curve(strand).svg()}
    />
  }

  <g transform="translate({sky.place(:pillow).svg()})">
    <circle r="26" fill="url(#glow)"/>
    <path class="bow" d="M 0 0 q -20 -14 -18 2 q 2 10 18 -2 q 20 -14 18 2 q -2 10 -18 -2"/>
  </g>
  for bud in dream.buds() {
    <g class="bud" data-thing={bud.noun} transform="translate({sky.place(bud).svg()})">
      <g class="bubble"><Bubble thing={bud}/></g>
    </g>
  }

  for thing in dream.things if thing != :pillow {
    <g
      class="thing"
      class.hanging={hanging.has(thing)}
      data-thing={thing.noun}
      transform="translate({sky.place(thing).svg()})"
    >
      if hanging.has(thing) { <circle class="ring" r="58"/> }
      <g class="bubble"><Bubble thing={thing}/></g>
    </g>
  }
}

// A thin tendril creeps along the dots, and the strand holds when it gets to the end.
view FaintStrand(wisp: Wisp, sky: Sky) {
  live path = sky.curve(wisp.strand).svg()
  live grown = F64(wisp.age) / F64(web.faint_time)

  <g class="wisp" data-from={wisp.strand.from.noun} data-to={wisp.strand.to.noun}>
    <path class="dots" d={@path}/>
    <path
      class="tendril"
      d={@path}
      pathLength="1"
      stroke-dasharray="{(0.2 + 0.6 * @grown).to_fixed(3)} 1"
    />
  </g>
}
