// A visitor, standing on the origin. Their era dresses them, and their number picks their face.
import ../rules/future { Era, Visitor }
import ./cameo { Cameo }

const skins: List<Literal> = ["#f3c9a5", "#8d5a3b", "#e8b98a", "#f7d7c0", "#b97c50"]
const hairs: List<Literal> = ["#d9822b", "#241a17", "#3d2a20", "#d9c07a"]

pub view Traveler(visitor: Visitor) {
  <g class="traveler">
    for echo in 0..visitor.echoes {
      // The doubles fan out to the right and the left in turn.
      side = if echo % 2 == 0 { 1 } else { -1 }
      <g class="echo" transform="rotate({side * (11 + echo / 2 * 6)})">
        <Figure visitor={visitor}/>
      </g>
    }
    <Figure visitor={visitor}/>
    for i, idol in visitor.idols key i {
      <g class="rosette" transform="translate({i % 2 * 34 - 17} {i / 2 * 25 - 128}) scale(0.62)">
        <title>{idol.short_name()}</title>
        <circle r="18" fill="#fff"/>
        <Cameo person={idol}/>
      </g>
    }
  </g>
}

view Figure(visitor: Visitor) {
  live skin = skins[visitor.number % skins.size]

  <path d="M-4 -70V0h-32q0 -10 14 -12v-58M24 -70V0H-2q0 -10 8 -12v-58" fill="#2d2a3a"/>
  <path class="coat" d="M-30 -158l-22 30l-18 -12l-9 13l30 22l24 -24M30 -158q24 24 22 70H37l-8 -44"/>
  <path class="coat" d="M-30 -158q30 -14 60 0l9 98h-78z"/>
  <path class="trim" d="M-24 -162l24 22l24 -22q-24 -10 -48 0zM-39 -68h78l1 10h-80z"/>
  <circle cx="-78" cy="-136" r="9" fill={@skin}/>
  <circle cx="45" cy="-83" r="9" fill={@skin}/>
  <g transform="translate(0 -194)">
    <Hair number={visitor.number}/>
    <ellipse rx="29" ry="32" fill={@skin}/>
    <Expression era={visitor.era} number={visitor.number}/>
    <Hat era={visitor.era}/>
  </g>
}

view Hair(number: Int) {
  <g fill={hairs[number % hairs.size]}>
    if number % 2 == 0 {
      <path d="M-30 -22q-20 22 -10 52q40 10 80 0q10 -30 -10 -52z"/>
    } else {
      <path d="M-28 -24q-12 12 -4 30h64q8 -18 -4 -30z"/>
    }
  </g>
}

view Expression(era: Era, number: Int) {
  for x in [-14, 9] {
    if era == :siesta {
      <path d="M{x - 6} 0q6 6 12 0"/>
    } else {
      <circle cx={x} cy="-1" r={if number % 3 == 1 { 10 } else { 7 }} fill="#fff"/>
      <circle cx={x - 2} cy="-1" r="2.4" fill="#1d1712"/>
    }
  }
  match era {
    :footnote => <path d="M-11 19h16"/>
    :tuesday => <path d="M-16 17q4 7 8 2t8 1t9 -4"/>
    :siesta => <ellipse cx="-3" cy="19" rx="5" ry="7" fill="#7a2630"/>
    else => <path d="M-15 14h24q-2 12 -12 12t-12 -12z" fill="#fff"/>
  }
}

view Hat(era: Era) {
  match era {
    :golden => {
      <circle cy="-60" r="15" fill="#fff38a"/>
      <path d="M-6 -46h12v10h-12zM-4 -62l4 6l4 -6" fill="#c9ced4"/>
      <path class="trim" d="M-48 -14q6 -8 19 -7q8 -18 29 -18q28 0 31 25z"/>
    }
    :tuesday => for hat in 0..3 {
      <path
        class="trim"
        d="M-38 -14v-7h12q0 -22 26 -22t26 22h12v7z"
        transform="translate(0 {hat * -27}) rotate({hat * 9}) scale({1.0 - F64(hat) * 0.27})"
      />
    }
    :empire => {
      <path class="trim" d="M-3 -42l3 -16h-11l17 -28l-2 20h11z"/>
      <path class="coat" d="M-40 -13l9 -7q2 -26 31 -26t32 33z"/>
      <circle class="trim" cx="-4" cy="-29" r="7"/>
    }
    :republic => {
      <path class="trim" d="M10 -36q0 -46 46 -40q-8 34 -46 40z"/>
      <path class="coat" d="M-58 -10q12 -16 32 -18q4 -22 28 -20t24 16q22 -2 32 8q-50 14 -116 14z"/>
    }
    :guild => {
      <path class="trim" d="M-31 -14q0 -28 31 -28t31 28zM26 -30l18 -12l2 18z"/>
      for x in [-14, 9] {
        <circle cx={x} cy="-27" r="10" fill="#b9e4e2" stroke-width="4"/>
      }
    }
    :siesta => {
      <path class="coat" d="M-28 -22Q10 -90 56 -14q-14 -20 -28 -8z"/>
      <path class="trim" d="M-32 -26h64v12h-64zM56 -18a8 8 0 1 0 .1 0"/>
    }
    :footnote => <path class="coat" d="M-42 -10l16 -14l4 -20h44l4 20l16 14z"/>
  }
}
