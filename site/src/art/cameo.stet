import ../rules/cast { Person }

// A round portrait of radius 16, centered on the origin.
pub view Cameo(person: Person) {
  <g stroke="none">
    match person {
      :player => <Face backdrop="#f2c45a" coat="#6b4226" skin="#e9b48c">
        <path d="M-8 -1q-5 -8 2 -9q3 -6 8 -2q9 -1 7 10q-8 -8 -17 1" fill="#f6f1e7"/>
        <path d="M-6 -1a2.7 2.7 0 1 0 0 -.1M1 -1a2.7 2.7 0 1 0 0 -.1" fill="none" stroke="#2a211b"/>
      </Face>
      :assistant(:hattie) => <Face backdrop="#f09a62" coat="#33547d" skin="#9a6240">
        <path d="M-8 -3q0 -10 8 -10t8 10q-8 -4 -16 0M4 -12l7 -1l-2 6z" fill="#b3261e"/>
      </Face>
      :assistant(:wilf) => <Face backdrop="#a5d68a" coat="#7a6a4f" skin="#f6cfae">
        <path d="M-8 -3q-2 -9 8 -9q7 0 8 5l5 3z" fill="#4c5540"/>
      </Face>
      :rival(:voss) => <Face backdrop="#7db8ff" coat="#1b2440" skin="#efd3bd">
        <path d="M0 2q-5 5 -11 -2q2 9 11 5q9 4 11 -5q-6 7 -11 2" fill="#1b2440"/>
        <circle cx="3" cy="-1" r="3" fill="none" stroke="#1b2440"/>
      </Face>
      :rival(:lacroix) => <Face backdrop="#d9b0f5" coat="#5d2b7a" skin="#e2b08e">
        <path d="M-14 -2q3 -5 7 -6q5 -8 12 -2q5 0 8 3z" fill="#5d2b7a"/>
        <circle cx="5" cy="-9" r="2.5" fill="#fff"/>
      </Face>
    }
  </g>
}

view Face(backdrop: Literal, coat: Literal, skin: Literal, children: view()) {
  <circle r="16" fill={backdrop}/>
  <path d="M-11 11.6q11 -10 22 0a16 16 0 0 1 -22 0" fill={coat}/>
  <ellipse cy="-1" rx="7.5" ry="8.5" fill={skin}/>
  <path d="M-3 -1h0M3 -1h0" stroke="#2a211b" stroke-width="2" stroke-linecap="round"/>
  <path d="M-2 4q2 1.5 4 0" fill="none" stroke="#2a211b" stroke-width="1"/>
  <g stroke-width="1">children()</g>
}
