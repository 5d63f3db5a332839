// The pleasant things. Each is drawn round the origin, within about 34 units of it.

const ink: Literal = "#4a3350"

pub view Cake() {
  <ellipse cy="22" rx="29" ry="5" fill="#a9c8e8"/>
  <rect x="-23" y="-6" width="46" height="27" rx="4" fill="#c98b58"/>
  <path d="M -23 12 h 46" stroke="#fff" stroke-width="3"/>
  <path
    d="M -24 2 v -5 q 0 -8 8 -8 h 32 q 8 0 8 8 v 5 q -4 7 -8 0 t -8 0 t -8 0 t -8 0 t -8 0 t -8 0"
    fill="#f78fb3"
  />
  <path d="M 0 -22 q 1 -8 8 -10" fill="none" stroke="#4c9a62" stroke-width="2"/>
  <circle cy="-17" r="7.5" fill="#dd3550"/>
  <circle cx="-2.5" cy="-19.5" r="2" fill="#fff" opacity="0.7"/>
}

pub view Staircase() {
  <path d="M -26 24 v -9 h 12 v -10 h 12 v -10 h 12 v -10 h 14 v 39 Z" fill="#9c86dd"/>
  <path
    d="M -27 15 h 13 m -1 -10 h 13 m -1 -10 h 13 m -1 -10 h 16"
    stroke="#e8638c"
    stroke-width="3.5"
  />
  <path
    d="M -22 13 v -14 L 14 -31 v 14 M -10 3 v -14 M 2 -7 v -14"
    fill="none"
    stroke="#c98b58"
    stroke-width="2.2"
  />
  <path d="M 6 24 v -10 a 6 6 0 0 1 12 0 v 10 Z" fill="#ffe08a"/>
}

pub view Whale() {
  <path
    d="M -30 6 q 0 -19 20 -19 q 15 0 21 12 q 7 7 9 -5 q -8 -4 -6 -12 q 6 1 9 5 q 4 -4 10 -3 q 0 8 -6 11 q 0 28 -33 28 q -24 0 -24 -17"
    fill="#4f9bdc"
  />
  <path d="M -29 11 q 22 8 44 6 q -8 6 -21 6 q -19 0 -23 -12" fill="#c7e6fb"/>
  <path
    d="M -11 -16 q 0 -13 -9 -10 M -11 -16 q 0 -15 9 -11"
    fill="none"
    stroke="#6fc3ee"
    stroke-width="3"
  />
  <circle cx="-16" cy="2" r="2.4" fill={ink}/>
  <circle cx="-10" cy="7" r="3" fill="#f78fb3"/>
}

pub view Balloon() {
  <path d="M -7 11 l 2 11 M 7 11 l -2 11" stroke={ink} stroke-width="1.5"/>
  <path d="M -8 13 C -34 -8 -22 -33 0 -33 S 34 -8 8 13 Z" fill="#ef6a5b"/>
  <path d="M -4 13 C -18 -8 -12 -33 0 -33 S 18 -8 4 13 Z" fill="#ffcf5c"/>
  <path d="M -1 13 C -6 -8 -4 -33 0 -33 S 6 -8 1 13 Z" fill="#ef6a5b"/>
  <rect x="-8" y="21" width="16" height="11" rx="3" fill="#b57845"/>
}

pub view Kitten() {
  <path d="M -24 -4 l 1 -22 l 15 10 h 16 l 15 -10 l 1 22 q 6 28 -24 28 t -24 -28" fill="#f5a04a"/>
  <path d="M -20 -10 v -10 l 8 6 Z M 20 -10 v -10 l -8 6 Z M -3 7 h 6 l -3 4 Z" fill="#f0708f"/>
  <path d="M -6 -14 v 6 M 0 -14 v 8 M 6 -14 v 6" stroke="#d0742a" stroke-width="2.5"/>
  <path
    d="M -16 3 q 4 -6 8 0 M 8 3 q 4 -6 8 0 M -6 14 q 3 4 6 -2 q 3 6 6 2"
    fill="none"
    stroke={ink}
    stroke-width="2"
  />
  <path
    d="M -18 9 l -14 -2 M -18 13 l -13 3 M 18 9 l 14 -2 M 18 13 l 13 3"
    stroke={ink}
    stroke-width="1"
  />
}

pub view Boat() {
  <path d="M 0 -27 l -17 29 h 17 Z" fill="#f6a3b8"/>
  <path d="M 0 -27 l 17 29 l -17 6 Z" fill="#e8638c"/>
  <path d="M -31 -4 l 31 8 l 31 -8 l -14 23 h -34 Z" fill="#f78fb3"/>
  <path d="M 0 4 l 17 15 h -34 Z" fill="#e8638c"/>
  <path
    d="M -28 20 q 5 -5 9.5 0 t 9.5 0 t 9.5 0 t 9.5 0 t 9.5 0 t 9 0"
    fill="none"
    stroke="#4f9bdc"
    stroke-width="4"
  />
}

pub view Teapot() {
  <path
    d="M 17 -3 c 19 -8 18 20 -2 19 M -16 12 q -12 -3 -14 -17"
    fill="none"
    stroke="#3aa79a"
    stroke-width="5.5"
  />
  <path d="M -12 24 C -28 12 -22 -12 0 -12 S 28 12 12 24 Z" fill="#56c2b2"/>
  <path d="M -12 -9 q 12 -14 24 0 Z" fill="#3aa79a"/>
  <circle cy="-18" r="4" fill="#e8638c"/>
  <path d="M 0 15 c -14 -9 -5 -17 0 -10 c 5 -7 14 1 0 10" fill="#fff"/>
  <path d="M -27 -12 q -3 -5 1 -7 t 3 -7" fill="none" stroke="#c9b29a" stroke-width="2"/>
}

pub view IceCream() {
  <path d="M -14 2 h 28 l -14 32 Z" fill="#dfa45e"/>
  <path
    d="M -9 8 l 13 12 M 9 8 l -13 12 M 0 5 l 8 7 M 0 5 l -8 7"
    stroke="#b57845"
    stroke-width="1.5"
  />
  <circle cy="-21" r="12" fill="#f78fb3"/>
  <path
    d="M -16 -2 c 0 -20 32 -20 32 0 q 4 8 -6 7 q -4 5 -10 1 q -6 4 -10 -1 q -10 1 -6 -7"
    fill="#7fd3b0"
  />
  <path
    d="M -7 -6 l 2 1 M 4 -9 l 2 -1 M 7 -1 h 2 M -4 -25 l 2 -1 M 4 -23 l 1 1"
    stroke={ink}
    stroke-width="2"
  />
}

pub view Kite() {
  <path d="M -6 12 q -14 2 -6 11 t 22 8" fill="none" stroke={ink} stroke-width="1.5"/>
  <path d="M 14 -31 L 25 -6 L -6 12 L -13 -22 Z" fill="#ffcf5c"/>
  <path d="M 14 -31 L 6 -14 L -13 -22 Z" fill="#ef6a5b"/>
  <path d="M 25 -6 L 6 -14 L -6 12 Z" fill="#4f9bdc"/>
  <path d="M -20 16 l 13 9 v -9 l -13 9 Z M -4 24 l 9 12 l 3 -9 l -14 6 Z" fill="#e8638c"/>
}

pub view Sandcastle() {
  <path d="M 0 -14 v -20" stroke={ink} stroke-width="1.5"/>
  <path d="M 0 -34 l 14 5 l -14 5 Z" fill="#ef6a5b"/>
  <path d="M -11 10 v -27 h 5 v 4 h 3 v -4 h 6 v 4 h 3 v -4 h 5 v 27 Z" fill="#d89c48"/>
  <path
    d="M -27 24 l 2 -30 h 5 v 4 h 4 v -4 h 5 v 11 h 22 v -11 h 5 v 4 h 4 v -4 h 5 l 2 30 Z"
    fill="#eab75f"
  />
  <path
    d="M -6 24 v -7 a 6 6 0 0 1 12 0 v 7 Z M -20 6 h 4 v 6 h -4 Z M 16 6 h 4 v 6 h -4 Z M -2 -7 h 4 v 6 h -4 Z"
    fill="#8f5b3c"
  />
}

pub view Rabbit() {
  <g fill="#b9aede">
    <ellipse cx="-9" cy="-15" rx="7" ry="18" transform="rotate(-8)"/>
    <ellipse cx="9" cy="-15" rx="7" ry="18" transform="rotate(8)"/>
    <ellipse cy="13" rx="21" ry="17"/>
  </g>
  <path d="M -12 -23 l 2 16 M 12 -23 l -2 16 M -1 15 h 2" stroke="#f78fb3" stroke-width="4.5"/>
  <path d="M -9 9 v 1 M 9 9 v 1" stroke={ink} stroke-width="4.5"/>
  <rect x="-2.5" y="21" width="5" height="5" rx="1" fill="#fff"/>
  <path d="M -6 20 q 3 3 6 -1 q 3 4 6 1" fill="none" stroke={ink} stroke-width="1.5"/>
}

pub view Rocket() {
  <g transform="rotate(40)">
    <path d="M -7 17 q 0 12 7 18 q 7 -6 7 -18 Z" fill="#ffb53c"/>
    <path d="M -10 0 q -13 8 -10 22 l 12 -6 h 16 l 12 6 q 3 -14 -10 -22 Z" fill="#ef6a5b"/>
    <path d="M -9 18 Q -20 -14 0 -34 Q 20 -14 9 18 Z" fill="#9fbfe8"/>
    <path d="M -10 -19 Q -6 -28 0 -34 Q 6 -28 10 -19 Z" fill="#ef6a5b"/>
    <circle cy="-5" r="6" fill="#fff" stroke="#4f6fb0" stroke-width="2.5"/>
  </g>
}
