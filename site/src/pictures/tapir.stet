// The tapir, and the snout that it stretches up into the dream.
import math { pi }
import ../rules/things { Thing }
import ./curve { Curve, Point, point }
import ./figure { Bubble }

const hide: Literal = "#6f64ab"
const shade: Literal = "#514789"

const snout_root = Point { x: -124.0, y: -176.0 }

// When it isn't stretched, the snout droops like any other tapir's.
pub const resting_line = Curve {
  start: snout_root,
  start_handle: point(-108.0, -192.0),
  end_handle: point(-88.0, -186.0),
  end: point(-86.0, -158.0),
}

pub view Tapir(belly: [Thing], is_content: Bool) {
  live plumpness = 1.0 + 0.012 * F64(min(belly.size, 12))

  <g stroke-linecap="round" stroke-linejoin="round">
    <path d="M -268 -70 v 38 M -160 -80 v 48" stroke={shade} stroke-width="26"/>
    <path d="M -298 -80 v 52 M -188 -80 v 52" stroke={hide} stroke-width="30"/>
    <path
      d="M -301 -18 v 1 m 8 0 v -1 m 7 -2 v 1 M -191 -18 v 1 m 8 0 v -1 m 7 -2 v 1"
      stroke="#e9e2f7"
      stroke-width="6"
    />
    <g transform="translate(-200 -60) scale({@plumpness.to_fixed(3)}) translate(200 60)">
      <path d="M -322 -126 q -8 2 -9 11" fill="none" stroke={hide} stroke-width="9"/>
      <path
        d="M -324 -108 C -324 -200 -196 -190 -160 -170 C -128 -150 -132 -54 -200 -52 H -270 C -310 -52 -324 -76 -324 -108"
        fill={hide}
      />
      <path
        d="M -324 -108 C -324 -172 -262 -187 -204 -180 Q -186 -116 -210 -52 H -266 Q -284 -92 -322 -88 Z"
        fill="#f1ebfb"
      />
      <Belly things={belly}/>
    </g>
    <Face is_content={is_content}/>
  </g>
}

// The latest mouthfuls show through the white of its back.
view Belly(things: [Thing]) {
  for i, thing in things.reversed()[..min(things.size, 9)] key thing {
    (row, column) = (i / 3, i % 3)
    <g
      class="eaten"
      data-thing={thing.noun}
      transform="translate({-279 + column * 29 - row % 2 * 14 + row / 2 * 2} {-155 + row * 27}) scale(0.27)"
    >
      <Bubble thing={thing}/>
    </g>
  }
}

view Face(is_content: Bool) {
  <ellipse
    cx="-168"
    cy="-199"
    rx="11"
    ry="16"
    fill={shade}
    stroke="#f1ebfb"
    stroke-width="4"
    transform="rotate(-14 -168 -199)"
  />
  <path
    d="M -196 -150 C -200 -200 -160 -192 -138 -190 L -107 -166 C -106 -128 -128 -106 -156 -108 Z"
    fill={hide}
  />
  <ellipse
    cx="-189"
    cy="-184"
    rx="12"
    ry="17"
    fill={shade}
    stroke="#f1ebfb"
    stroke-width="4"
    transform="rotate(-42 -189 -184)"
  />
  <circle cx="-150" cy="-137" r="9" fill="#f08fb4" opacity="0.55"/>
  <path d="M -112 -144 q -8 13 -21 12" fill="none" stroke="#2a2150" stroke-width="3"/>
  if is_content {
    <path d="M -160 -160 q 8 -11 18 -4" fill="none" stroke="#2a2150" stroke-width="3.5"/>
  } else {
    <circle cx="-151" cy="-162" r="10" fill="#fff"/>
    <circle cx="-149" cy="-165" r="6" fill="#2a2150"/>
    <circle cx="-147" cy="-167" r="2" fill="#fff"/>
  }
}

// The snout's middle line. The further it's stretched, the more it swings.
pub fn snout_line(tip: Point, time: F64) -> Curve {
  reach = (tip - snout_root).length()
  swing = (time * 1.3).sin() * 0.06
  Curve {
    start: snout_root,
    start_handle: snout_root + point(0.42 + swing, -0.4) * reach,
    end_handle: tip + point(-0.42 - swing, 0.08) * reach,
    end: tip,
  }
}

// A mouthful makes a lump, whose place goes from 1 at the tip to 0 at the face.
pub view Snout(line: Curve, lump: F64?) {
  <path d={outline(line, lump)} fill={hide}/>
  <path
    d={line.svg()}
    fill="none"
    stroke={shade}
    stroke-width="9"
    stroke-dasharray="0 30 2 9 2 9 2 14"
    opacity="0.7"
  />
}

fn outline(line: Curve, lump: F64?) -> Text {
  steps = 40
  var left = List<Text>(), right = List<Text>()
  for step in 0..=steps {
    share = F64(step) / F64(steps)
    edge = line.direction(share).sideways() * thickness(share, lump)
    left.push((line.at(share) + edge).svg())
    right.push((line.at(share) - edge).svg())
  }

  "M {(left + right.reversed()).join(" L ")} Z"
}

fn thickness(share: F64, lump: F64?) -> F64 {
  tapered = 8.5 + 11.0 * (1.0 - share).powi(5)
  nearness = 1.0 - ((share - (lump else return tapered)).abs() / 0.11).clamp(0.0, 1.0)
  tapered + 13.0 * (nearness * pi / 2.0).sin().powi(2)
}

pub view Nose(line: Curve, size: F64) {
  <g
    class="nose"
    transform="translate({line.end.svg()}) rotate({line.direction(1.0).degrees().to_fixed(0)}) scale({size})"
  >
    <ellipse rx="13" ry="16" fill="#f7a6c4" stroke={hide} stroke-width="4"/>
    <path d="M -1 -5.5 h 3 M -1 5.5 h 3" stroke="#7c3558" stroke-width="5" stroke-linecap="round"/>
  </g>
}
