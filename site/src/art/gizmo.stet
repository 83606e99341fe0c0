import ../rules/gadgets { Gadget }

// A gadget among text, whose size is --gadget-size.
pub view GadgetIcon(gadget: Gadget) {
  <svg class="gadget-icon" viewBox="-25 -25 50 50" aria-hidden="true"><Gizmo gadget={gadget}/></svg>
}

// A gadget, at most 48 across, centered on the origin.
pub view Gizmo(gadget: Gadget) {
  <g
    data-gadget={gadget.name}
    fill="none"
    stroke="#1d1712"
    stroke-width="2"
    stroke-linecap="round"
    stroke-linejoin="round"
  >
    match gadget {
      :biography => {
        <path d="M-17 -22h34v44h-34z" fill="#b8322a"/>
        <path d="M-13 16h30v6h-30q-4 -3 0 -6z" fill="#fff4dc"/>
        <path d="M-11 -22v38M-3 9h13"/>
        <ellipse cx="3" cy="-7" rx="8" ry="10" fill="#f2c45a"/>
        <path d="M3 -13a3 3 0 1 0 .1 0M-2 0q5 -8 10 0z" fill="#1d1712" stroke="none"/>
      }
      :stopwatch => {
        <path d="M-6 -22h12v5h-3v5h-6v-5h-3zM11 -12l4 -5l5 4l-4 5z" fill="#ff5c88"/>
        <circle cy="4" r="18" fill="#c9ced4"/>
        <circle cy="4" r="13" fill="#fff"/>
        <path d="M0 -5v9l-6 4"/>
      }
      :fax => {
        <path d="M-6 -21h22v20h-22zM-1 -15h12M-1 -10h12" fill="#fff"/>
        <path d="M-20 -4h40l3 22h-46z" fill="#d9d2bd"/>
        <path d="M-20 -10q5 -5 10 0v22q-5 5 -10 0z" fill="#22305c"/>
        <path d="M-4 1h20v6h-20z" fill="#ffd84d"/>
        <path d="M-2 12h1M5 12h1M12 12h1" stroke-width="3"/>
      }
      :envelope => {
        <path
          d="M-10 -12q-4 -3 0 -5t0 -5M0 -12q-4 -3 0 -5t0 -5M10 -12q-4 -3 0 -5t0 -5"
          stroke="#7b3fa0"
        />
        <path d="M-22 -8h44v28h-44zM-22 -8l22 17l22 -17" fill="#ffe3f3"/>
        <circle cy="8" r="5" fill="#e5396b"/>
      }
      :drill => {
        <path d="M-15 -3h13l-3 19h-13z" fill="#3a3140"/>
        <path d="M-21 15h20v7h-20zM-17 -18h22l5 4v8l-5 4h-22q-8 -8 0 -16z" fill="#ffb52e"/>
        <path d="M10 -14h6v8h-6zM16 -10h7" fill="#c9ced4"/>
        <path d="M-13 -13v6M-8 -13v6M1 -1v5"/>
      }
      :thermos => {
        <path d="M10 -4h8v17h-8"/>
        <path d="M-11 -11h22v33h-22z" fill="#d8392c"/>
        <path d="M-11 0h22M-11 12h22M-4 -10v31M4 -10v31" stroke="#fff4dc" stroke-width="1.5"/>
        <path d="M-8 -22h16l3 11h-22z" fill="#fff4dc"/>
      }
    }
  </g>
}
