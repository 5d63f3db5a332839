// What the things in a knot wear: a nightmare its number of threads, and a caught treat a padlock.
import ../rules/knots { Knot }
import ../rules/things { Thing }
import ./stage { Sky }

pub view Marks(all_knots: [Knot], sky: Sky) {
  for knot in all_knots key knot.things[0] {
    for thing in knot.things {
      <g data-worn-by={thing.noun} transform="translate({sky.place(thing).svg()})">
        <Mark thing={thing} threads={knot.threads.size}/>
      </g>
    }
  }
}

// It sits on top of the bubble, which is clear of the picture, and where no strand leaves.
pub view Mark(thing: Thing, threads: Size) {
  live width = if threads < 10 { 42 } else { 56 }

  if thing.is_nightmare() {
    <g class="tag" transform="translate(0 -62)">
      <rect x={-@width / 2} y="-21" width={@width} height="42" rx="21"/>
      <text y="14" textLength={if threads < 10 { 22 } else { 38 }} lengthAdjust="spacingAndGlyphs">
        "{threads}"
      </text>
    </g>
  } else {
    <g class="padlock">
      <circle class="hoop" r="44"/>
      <path class="hoop" d="M -10 -64 v -6 a 10 10 0 0 1 20 0 v 6"/>
      <rect x="-18" y="-67" width="36" height="27" rx="6"/>
      <path class="keyhole" d="M 0 -57 v 7"/>
    </g>
  }
}
