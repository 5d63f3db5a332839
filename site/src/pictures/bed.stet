// The bed, and the child in it. The dream is tied to the top corner of the pillow.

pub view Bed(is_awake: Bool, is_uneasy: Bool) {
  <g fill="#a9705b">
    <rect x="-70" y="-196" width="20" height="180" rx="9"/>
    <circle cx="-60" cy="-202" r="14"/>
    <rect x="296" y="-136" width="20" height="120" rx="9"/>
    <circle cx="306" cy="-142" r="14"/>
  </g>
  <rect x="-52" y="-100" width="350" height="40" rx="12" fill="#d9d2f2"/>
  <rect x="-56" y="-66" width="358" height="22" fill="#8f5b4c"/>
  <path
    d="M 0 -206 Q 46 -186 106 -152 Q 88 -116 66 -80 Q 0 -90 -46 -118 Q -30 -166 0 -206"
    fill="#fff6e6"
    stroke="#fff6e6"
    stroke-width="8"
    stroke-linejoin="round"
  />
  <path
    d="M -36 -121 l 14 -4 M 1 -194 l 3 14 M 96 -149 l -14 3"
    fill="none"
    stroke="#e6d7cb"
    stroke-width="3"
    stroke-linecap="round"
  />
  if is_awake {
    <path d="M 52 -100 q -2 -48 30 -50 q 32 2 32 50 Z" fill="#f4c152"/>
    <path
      d="M 60 -136 l -26 -26 M 104 -136 l 28 -24"
      stroke="#f4c152"
      stroke-width="15"
      stroke-linecap="round"
    />
    <circle cx="29" cy="-167" r="8" fill="#d99a73"/>
    <circle cx="137" cy="-165" r="8" fill="#d99a73"/>
    <g class="awake" transform="translate(83 -176)">
      <Head is_awake={true} is_uneasy={is_uneasy}/>
    </g>
  } else {
    <g transform="translate(33 -131) rotate(-38)"><Head is_awake={false} is_uneasy={is_uneasy}/></g>
  }

  <Quilt/>
}

view Head(is_awake: Bool, is_uneasy: Bool) {
  <g fill="#3a2433">
    <circle cx="-29" cy="-25" r="14"/>
    <circle cx="29" cy="-25" r="14"/>
    <circle cy="-4" r="33"/>
  </g>
  <path d="M -29 2 Q -12 -4 -2 -20 Q 12 -4 29 2 a 29 28 0 0 1 -58 0" fill="#d99a73"/>
  <circle cx="-18" cy="15" r="5" fill="#e87a72" opacity="0.6"/>
  <circle cx="18" cy="15" r="5" fill="#e87a72" opacity="0.6"/>
  <g fill="none" stroke="#3a2433" stroke-width="2.4" stroke-linecap="round">
    if is_awake {
      <path d="M -11 5 v 2 M 11 5 v 2" stroke-width="5.5"/>
    } else {
      <path d="M -17 6 q 6 6 12 0 M 5 6 q 6 6 12 0"/>
    }

    if is_uneasy {
      <path class="frown" d="M -6 21 q 6 -6 12 0"/>
    } else {
      <path d="M -6 18 q 6 7 12 0"/>
    }
  </g>
}

view Quilt() {
  <g class="quilt">
    <path
      d="M 48 -96 Q 62 -132 112 -130 Q 160 -128 190 -116 Q 240 -134 272 -116 Q 298 -104 297 -52 H 52 Q 40 -70 48 -96"
      fill="#3f97a3"
    />
    <path d="M 48 -96 Q 58 -122 86 -128 Q 70 -90 80 -52 H 52 Q 40 -70 48 -96" fill="#bfe6e2"/>
    for (x, y) in [(112, -104), (146, -74), (180, -98), (216, -72), (244, -104), (272, -76)] key x {
      <path d="M {x} {y - 9} q 1 8 9 9 q -8 1 -9 9 q -1 -8 -9 -9 q 8 -1 9 -9" fill="#ffe2a0"/>
    }
  </g>
}
