import ../rules/future { Era }

// A view of 1999 that is 280 wide and stands on y = 0. The tallest things are at the sides, where
// a visitor won't hide them.
pub view Skyline(era: Era) {
  <g class="skyline">
    match era {
      :golden => {
        <path d="M14 0v-110h12v-14h8l4 -62l-10 -4l4 -14h22l12 -34l8 3l-10 42l4 69h8v14h10V0zM100 0v-80h80V0zM190 0v-130h8q2 -36 32 -40v-28h4v28q30 4 32 40h8V0z"/>
        <circle cx="44" cy="-216" r="13"/>
        <circle cx="68" cy="-244" r="10"/>
        <path class="cut" d="M208 -118v80M224 -118v80M240 -118v80M256 -118v80M30 -92h40"/>
      }
      :tuesday => {
        <path d="M14 0q30 -90 4 -170l22 -58l38 46Q90 -90 64 0zM110 0l10 -90h50V0zM206 0q-20 -70 2 -150l38 -48l24 58q-26 70 -4 140z"/>
        <path
          class="cut"
          d="M48 -160a5 5 0 0 1 8 4a10 10 0 0 1 -20 -2a15 15 0 0 1 30 -6M234 -128a5 5 0 0 1 8 4a10 10 0 0 1 -20 -2a15 15 0 0 1 30 -6"
        />
      }
      :empire => {
        <path d="M18 0l24 -180h12L78 0zM100 0v-70h80V0zM204 0l22 -160h12L260 0zM66 -208l50 -28l2 18l50 -20l46 52l-50 -36l-56 20l-1 -18z"/>
        <circle cx="48" cy="-194" r="20"/>
        <circle cx="232" cy="-174" r="20"/>
        <path class="cut" d="M34 -150h28M30 -120h36M26 -90h44M218 -130h28M214 -100h36M210 -70h44"/>
      }
      :republic => {
        <path d="M22 0C-14 -50 14 -110 40 -120v-50h20v50C86 -110 114 -50 78 0zM180 0l42 -130v-40h22v40L280 0z"/>
        for (x, y, radius) in [(48, -190, 10), (64, -222, 14), (234, -192, 12), (214, -226, 8)]
            key x {
          <circle cx={x} cy={y} r={radius}/>
        }
      }
      :guild => {
        <path d="M0 0v-90h26l4 -120h16l4 120h8l3 -90h14l3 90l40 -26v26l40 -26v26l40 -26v26h82V0z"/>
        <circle cx="234" cy="-150" r="30"/>
        <path class="line" d="M234 -190v110M194 -150h80M206 -178l56 56M206 -122l56 -56"/>
        <path class="cut" d="M16 -60h250M234 -156a6 6 0 1 0 .1 0"/>
      }
      :siesta => {
        <path d="M0 0v-40q60 -70 140 -10q80 -60 140 10V0zM26 -70c-24 -84 84 -84 60 0zM28 -90L4 -130l26 14zM228 -70v-70h8v70z"/>
        <circle cx="232" cy="-160" r="32"/>
        <path class="line" d="M36 -176h18l-18 18h18M56 -222h26l-26 26h26M50 -138h12"/>
      }
      :footnote => {
        <path d="M10 0v-170h66V0zM90 0v-110h100V0zM204 0v-170h66V0z"/>
        for y in -150..-20 by 24 { <path class="cut" d="M22 {y}h42M216 {y}h42"/> }
      }
    }
  </g>
}
