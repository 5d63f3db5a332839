// The bedroom, whose walls fade into the night sky.
import ./stage { Stage }

// Dawn goes from 0 in the dark to 1 in the morning.
pub view Room(stage: Stage, dawn: F64) {
  live left = stage.corner().x

  <defs>
    <linearGradient id="night" x2="0" y2="1">
      <stop stop-color="#0e1033"/>
      <stop offset="0.6" stop-color="#1f1f55"/>
      <stop offset="1" stop-color="#3a2f6e"/>
    </linearGradient>
    <linearGradient id="dawn" x2="0" y2="1">
      <stop stop-color="#6f93d6"/>
      <stop offset="0.55" stop-color="#d9a5c4"/>
      <stop offset="1" stop-color="#ffd9a8"/>
    </linearGradient>
    <radialGradient id="glow">
      <stop offset="0.45" stop-color="#ffe2a0" stop-opacity="0.42"/>
      <stop offset="1" stop-color="#ffe2a0" stop-opacity="0"/>
    </radialGradient>
    <radialGradient id="gloom">
      <stop offset="0.45" stop-color="#ff3d81" stop-opacity="0.34"/>
      <stop offset="1" stop-color="#ff3d81" stop-opacity="0"/>
    </radialGradient>
  </defs>
  <rect x={@left} y={-stage.height} width={stage.width} height={stage.height} fill="url(#night)"/>
  <Stars stage={stage}/>
  <rect
    class="daylight"
    x={@left}
    y={-stage.height}
    width={stage.width}
    height={stage.height}
    fill="url(#dawn)"
    opacity={dawn}
  />
  <rect class="floor" x={@left} y="-34" width={stage.width} height="36"/>
  <ellipse cx="-30" cy="-16" rx="340" ry="13" fill="#000" opacity="0.18"/>
  if stage.width > 1080.0 {
    <Casement dawn={dawn}/>
    <Toys/>
  }
}

view Stars(stage: Stage) {
  // Steps of an irrational size scatter the stars evenly, with no pattern to see.
  for i in 0..70 {
    n = F64(i)
    <circle
      cx={((n * n * 0.618).floor_mod(1.0) - 0.5) * stage.width}
      cy={-140.0 - (n * 0.414).floor_mod(1.0) * (stage.height - 140.0 - 60.0 / stage.scale)}
      r={0.9 + (n * 0.73).floor_mod(1.0) * 1.3}
      fill="#dcd8ff"
      opacity={0.2 + (n * 0.37).floor_mod(1.0) * 0.45}
    />
  }
}

view Casement(dawn: F64) {
  <g transform="translate(440 -205)">
    <path d="M -62 80 V -25 a 62 62 0 0 1 124 0 V 80 Z" fill="#141a4a"/>
    <path d="M 24 -52 a 22 22 0 1 0 16 34 a 19 19 0 0 1 -16 -34" fill="#fff3c9"/>
    <g class="daylight" opacity={dawn.floor()}>
      <path d="M -62 80 V -25 a 62 62 0 0 1 124 0 V 80 Z" fill="#ffedbd"/>
      <circle cx="-20" cy="40" r="26" fill="#ffb347"/>
    </g>
    <path d="M -62 80 V 58 q 30 -20 62 -2 t 62 -8 V 80 Z" fill="#2f4a72"/>
    <path
      d="M -62 80 V -25 a 62 62 0 0 1 124 0 V 80 M 0 -87 V 80 M -62 4 H 62 M -76 82 H 76"
      fill="none"
      stroke="#7c6bb0"
      stroke-width="7"
      stroke-linecap="round"
    />
  </g>
}

view Toys() {
  <g transform="translate(-470 -24)">
    <rect x="-40" y="-34" width="34" height="34" rx="5" fill="#b5628a"/>
    <rect x="-2" y="-34" width="34" height="34" rx="5" fill="#4f8ba6"/>
    <rect
      x="-22"
      y="-69"
      width="34"
      height="34"
      rx="5"
      fill="#c39a58"
      transform="rotate(-5 -5 -52)"
    />
    <g fill="none" stroke="#f6ecff" stroke-width="3" stroke-linejoin="round" opacity="0.7">
      <circle cx="-23" cy="-17" r="8"/>
      <path d="M 6 -9 h 18 l -9 -16 Z M -12 -59 h 14 l -14 14 h 14"/>
    </g>
  </g>
}
