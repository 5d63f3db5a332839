// The frightening things. Each is drawn round the origin, within about 32 units of it.

const ink: Literal = "#1c0a24"
const glare: Literal = "#ffe14d"

pub view Monster() {
  <path
    d="M -18 -12 q -8 -8 -4 -18 q 4 8 12 9 Z M 18 -12 q 8 -8 4 -18 q -4 8 -12 9 Z"
    fill="#efe6d2"
  />
  <path
    d="M -24 0 a 24 24 0 0 1 48 0 v 24 l -8 -4 l -8 7 l -8 -5 l -8 5 l -8 -7 l -8 4 Z"
    fill="#62b257"
  />
  <circle cy="-7" r="9" fill="#fff"/>
  <circle cy="-6" r="4" fill="#d3224f"/>
  <path d="M -11 -17 l 11 4 l 11 -4" fill="none" stroke={ink} stroke-width="3.5"/>
  <path d="M -16 6 h 32 q -3 12 -16 12 t -16 -12" fill={ink}/>
  <path d="M -13 6 l 3 6 l 3 -6 l 3.5 6 l 3.5 -6 l 3.5 6 l 3.5 -6 l 3 6 l 3 -6 Z" fill="#fff"/>
}

pub view Wolf() {
  <path
    d="M -22 -29 l 15 13 h 14 l 15 -13 l 2 24 l 6 10 l -10 4 l -12 15 h -16 l -12 -15 l -10 -4 l 6 -10 Z"
    fill="#8b8fae"
  />
  <path d="M -19 -21 l 7 7 l -8 5 Z M 19 -21 l -7 7 l 8 5 Z" fill="#4a4566"/>
  <path d="M 0 -2 l 11 17 l -4 9 h -14 l -4 -9 Z" fill="#d3d5e6"/>
  <path d="M -18 -6 l 12 5 q -9 6 -12 -5 M 18 -6 l -12 5 q 9 6 12 -5" fill={glare}/>
  <path d="M -5 10 h 10 l -5 6 Z M -9 19 h 18 l -2 5 h -14 Z" fill={ink}/>
  <path d="M -8 19 l 2.5 11 l 2.5 -11 Z M 8 19 l -2.5 11 l -2.5 -11 Z" fill="#fff"/>
}

pub view Spider() {
  <path d="M 0 -16 v -17" stroke="#d3d5e6" stroke-width="1"/>
  for side in [-1, 1] {
    <path
      transform="scale({side} 1)"
      d="M 8 -6 l 11 -16 l 7 8 M 10 -1 l 15 -8 l 6 10 M 10 4 l 15 1 l 3 11 M 8 9 l 11 6 l -1 11"
      fill="none"
      stroke="#a678e0"
      stroke-width="3"
    />
  }

  <ellipse cy="-4" rx="13" ry="14" fill="#8552c7"/>
  <circle cy="10" r="11" fill="#a678e0"/>
  <path d="M -4 9 v 0.1 M 4 9 v 0.1" stroke={glare} stroke-width="6"/>
  <path d="M -4 10 v 0.1 M 4 10 v 0.1 M -7 3 v 0.1 M 7 3 v 0.1" stroke={ink} stroke-width="2.5"/>
  <path d="M -5 17 l 2 8 l 2 -8 Z M 5 17 l -2 8 l -2 -8 Z" fill="#fff"/>
}

pub view Ghost() {
  <path
    d="M -19 -8 a 19 20 0 0 1 38 0 q 7 2 11 -3 q 0 12 -11 15 l 2 22 l -9 -6 l -6 9 l -7 -8 l -8 7 l -4 -8 l -8 4 l 3 -20 q -11 -3 -11 -15 q 4 5 11 3"
    fill="#c3dbe8"
  />
  <path d="M -13 -15 l 10 5 q -2 7 -7 5 t -3 -10 M 13 -15 l -10 5 q 2 7 7 5 t 3 -10" fill={ink}/>
  <ellipse cy="6" rx="5" ry="8" fill={ink}/>
}

pub view Wardrobe() {
  <path d="M -20 -22 q 20 -15 40 0 v 50 h -6 v -4 h -28 v 4 h -6 Z" fill="#8a5340"/>
  <rect x="-16" y="-19" width="32" height="39" fill="#05010a"/>
  <path d="M -16 -19 l -11 -3 v 45 l 11 -3 Z M 16 -19 l 11 -3 v 45 l -11 -3 Z" fill="#b9774f"/>
  <path d="M -12 -11 l 9 4 q -7 6 -9 -4 M 12 -11 l -9 4 q 7 6 9 -4" fill={glare}/>
  <path
    d="M -12 4 l 4 7 l 4 -5 l 4 7 l 4 -7 l 4 5 l 4 -7"
    fill="none"
    stroke="#fff"
    stroke-width="2"
  />
}

pub view Storm() {
  <path d="M -2 6 l -7 14 h 7 l -3 13 l 15 -18 h -7 l 5 -9 Z" fill={glare}/>
  <path d="M -16 15 l -3 7 M 18 15 l -3 7" stroke="#6fc3ee" stroke-width="2.5"/>
  <path
    d="M -19 10 a 11 11 0 0 1 -1 -22 a 15 15 0 0 1 27 -7 a 11 11 0 0 1 15 9 a 10 10 0 0 1 -2 20 Z"
    fill="#7d82ad"
  />
  <path
    d="M -14 -10 l 9 4 M 12 -10 l -9 4 M -6 5 q 5 -5 10 0"
    fill="none"
    stroke={ink}
    stroke-width="2.5"
  />
  <path d="M -10 -3 v 0.1 M 8 -3 v 0.1" stroke="#fff" stroke-width="4.5"/>
}

pub view Clock() {
  <path d="M -25 -12 a 10 10 0 0 1 15 -14 Z M 25 -12 a 10 10 0 0 0 -15 -14 Z" fill="#e6b23c"/>
  <path d="M -12 20 l -5 7 M 12 20 l 5 7" stroke="#e6b23c" stroke-width="4"/>
  <circle cy="2" r="20" fill="#d9cfc4" stroke="#d3224f" stroke-width="5"/>
  <path d="M -13 -11 l 13 8 l 10 -8" fill="none" stroke={ink} stroke-width="3"/>
  <path d="M -8 -1 v 0.1 M 8 -1 v 0.1" stroke="#d3224f" stroke-width="5"/>
  <path d="M -11 16 q 0 -11 11 -11 t 11 11 Z" fill={ink}/>
  <path d="M -8 16 l 2.5 -5 l 2.5 5 l 3 -5 l 3 5 l 2.5 -5 l 2.5 5 Z" fill="#fff"/>
}

pub view Bat() {
  for side in [-1, 1] {
    <path
      transform="scale({side} 1)"
      d="M 6 -2 q 10 -4 14 -16 q 14 10 14 26 q -6 -6 -10 2 q -6 -5 -9 3 q -5 -3 -9 2 Z"
      fill="#7460c4"
    />
  }

  <path
    d="M -10 -20 l 7 8 h 6 l 7 -8 q 4 14 1 24 q -3 14 -11 17 q -8 -3 -11 -17 q -3 -10 1 -24"
    fill="#9b87e6"
  />
  <path d="M -9 -6 l 7 3 q -5 5 -7 -3 M 9 -6 l -7 3 q 5 5 7 -3" fill={glare}/>
  <path d="M -5 5 l 1.5 7 l 2 -7 h 3 l 2 7 l 1.5 -7 Z" fill="#fff"/>
}

pub view Snake() {
  <path
    d="M 27 10 q -2 14 -22 14 h -12 c -18 0 -18 -15 0 -15 h 6 c 16 0 14 -14 4 -22"
    fill="none"
    stroke="#3fae8c"
    stroke-width="9"
  />
  <path
    d="M 27 10 q -2 14 -22 14 h -12 c -18 0 -18 -15 0 -15 h 6 c 16 0 14 -14 4 -22"
    fill="none"
    stroke="#d7e86a"
    stroke-width="3"
    stroke-dasharray="0.1 8"
  />
  <path d="M -16 -13 l -8 2 l -3 -3 m 3 3 l -2 4" fill="none" stroke="#ff5c96" stroke-width="2"/>
  <path d="M -18 -14 q 4 -14 18 -13 q 11 2 9 12 q -6 11 -27 1" fill="#3fae8c"/>
  <path d="M -9 -20 l 11 -3 q -2 9 -11 3" fill={glare}/>
  <path d="M -13 -12 l 2 7 l 2 -6 Z" fill="#fff"/>
}
