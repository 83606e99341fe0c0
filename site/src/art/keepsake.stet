import ../story/secrets { Souvenir }

// A souvenir, about 40 across, standing on the origin.
pub view Keepsake(souvenir: Souvenir) {
  <g fill="none" stroke="#1d1712" stroke-width="2" stroke-linejoin="round">
    match souvenir {
      :mug => {
        <path d="M10 -24c16 -2 16 20 0 18v-4c10 0 10 -10 0 -10zM-16 -30h27V0h-27z" fill="#fff"/>
        <path d="M-2 -8c-16 -10 -4 -18 0 -11c4 -7 16 1 0 11z" fill="#e5396b" stroke="none"/>
      }
      :globe => {
        <circle cy="-22" r="16" fill="#bfe9f5"/>
        <path d="M-6 -9l6 -18l6 18M-15 0l3 -9h24l3 9z" fill="#cc4a3b"/>
      }
      :pennant => <path d="M-16 0v-40l38 12l-35 12V0zM-8 -28h14" fill="#ff8fb8"/>
      :lunchbox => {
        <path d="M-19 -26h38V0h-38zM-19 -17h38" fill="#4fc3b5"/>
        <path d="M-9 -26v-8h18v8h-4v-4h-10v4zM-4 -20h8v9h-8z" fill="#ffd84d"/>
      }
      :postcard => {
        <path d="M-20 -28h40V0h-40z" fill="#fff4dc"/>
        <path d="M8 -24h8v9H8zM-15 -19H0M-15 -13H0M-15 -7h24" fill="#cc4a3b"/>
      }
      :cassette => {
        <rect x="-20" y="-26" width="40" height="26" rx="3" fill="#b490f0"/>
        <path d="M-9 -19a4 4 0 1 0 .1 0M9 -19a4 4 0 1 0 .1 0M-11 0l3 -6h16l3 6z" fill="#fff"/>
      }
      :plate => {
        <circle cy="-19" r="19" fill="#fff"/>
        <circle cy="-19" r="12" fill="#7db8ff" stroke-dasharray="2 3"/>
      }
    }
  </g>
}
