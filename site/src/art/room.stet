// The workshop's back wall and floor, 980 by 360.
pub view Room() {
  // The wall goes on upward, in case a long speech makes the scene taller.
  <rect y="-900" width="980" height="1260" fill="#28464d"/>
  for x in 20..980 by 40 { <path d="M{x} -900V250" stroke="#2c4d54" stroke-width="14"/> }
  <rect y="250" width="980" height="60" fill="#203940"/>
  <path d="M0 250h980" stroke="#182c32" stroke-width="5"/>
  <rect y="308" width="980" height="52" fill="#5d4029"/>
  for x in -120..1100 by 70 {
    <path d="M{x} 308l{(x - 490) / 6} 52" stroke="#49311e" stroke-width="2"/>
  }
  <path d="M0 308h980M0 4h980" stroke="#38261a" stroke-width="9"/>
  <ellipse cx="440" cy="336" rx="220" ry="11" fill="#0004"/>
}

// The player, standing on the origin, and alarmed while any idea has no origin.
pub view Inventor(is_alarmed: Bool) {
  <g stroke="#1d1712" stroke-width="2.2" stroke-linecap="round" stroke-linejoin="round">
    <path d="M-19 -50v50h24q0 -8 -9 -9v-41M6 -50v50h25q0 -8 -10 -9v-41" fill="#3a3140"/>
    <path d="M-26 -108q26 -14 52 0l6 64h-64z" fill="#efe3c8"/>
    <path d="M-15 -104h32v20l13 8l3 42h-64l3 -42l13 -8z" fill="#8a5630"/>
    <path d="M-9 -68h22v16h-22zM-2 -68v-10M6 -68v-8" fill="none"/>
    <path
      d="M-26 -108q-16 20 -14 44h12l6 -30M26 -108l14 20l10 -16l10 6l-18 28l-18 -18"
      fill="#efe3c8"
    />
    <path d="M54 -104l4 -22q-8 -6 -2 -16l4 8l6 1l3 -8q5 11 -4 16l-4 22z" fill="#aab4bf"/>
    <circle cx="56" cy="-104" r="7" fill="#e9b48c"/>
    <circle cx="-34" cy="-60" r="7" fill="#e9b48c"/>
    <path
      d="M-22 -124q-20 -2 -12 -16q-12 -14 4 -20q0 -18 18 -14q12 -14 24 -2q20 -2 18 16q14 8 4 20q4 14 -12 16z"
      fill="#f6f1e7"
    />
    <ellipse cx="2" cy="-136" rx="24" ry="26" fill="#e9b48c"/>
    <circle cx="-5" cy="-139" r="9" fill="#e6f6f5"/>
    <circle cx="16" cy="-139" r="9" fill="#e6f6f5"/>
    <path d="M-2 -139h0M19 -139h0" stroke-width="5"/>
    if is_alarmed {
      <ellipse cx="6" cy="-120" rx="4" ry="5" fill="#5b1f1f"/>
    } else {
      <path d="M-2 -122q8 6 15 -1" fill="none"/>
    }
  </g>
}
