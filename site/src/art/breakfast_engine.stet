import ./cog { Cog }
import ./machine { Fitting }
import ../rules/plaque { Plaque }

pub view BreakfastEngine(plaque: Plaque?) {
  <path class="wood" d="M34 244h18l-4 56h-10zM388 244h18l-4 56h-10zM4 230h432v14H4z"/>
  <path
    class="cream"
    d="M150 230h200v26q-12 14 -25 0q-12 14 -25 0q-12 14 -25 0q-12 14 -25 0q-12 14 -25 0q-12 14 -25 0q-12 14 -25 0q-12 14 -25 0z"
  />
  <Fitting plaque={plaque} part={:clock}><Clock/></Fitting>
  <Fitting plaque={plaque} part={:crane}><Crane/></Fitting>
  <Fitting plaque={plaque} part={:kettle}><Kettle/></Fitting>
  <Fitting plaque={plaque} part={:coil}><Coil/></Fitting>
  <Fitting plaque={plaque} part={:pump}><Pump/></Fitting>
}

view Clock() {
  <path d="M54 100V80M64 100V80"/>
  <g class="rocks">
    <path class="green" d="M44 68Q10 66 14 38q12 2 16 10q-4 -18 4 -24q14 14 16 36z"/>
    <path class="red" d="M68 32q-4 -14 4 -10q4 -10 8 -1q9 -2 4 11zM84 44q8 10 0 13z"/>
    <path class="cream" d="M38 58q16 4 26 -4q0 -26 14 -25q10 1 8 16q4 38 -26 38q-20 0 -22 -25z"/>
    <path class="brass" d="M86 35l11 4l-11 5zM78 37h1"/>
  </g>
  <path class="wood" d="M22 230V124q38 -50 76 0v106z"/>
  <circle class="cream" cx="60" cy="142" r="28"/>
  <path d="M60 122v20l-8 13M60 170v-5M32 142h5M88 142h-5"/>
  <path class="iron" d="M40 180h40v42H40z"/>
  <path class="brass swings" d="M60 182v20a7 7 0 1 0 .1 0"/>
}

view Crane() {
  <path class="iron" d="M114 230l8 -190h12l8 190z"/>
  <path d="M121 70l15 26l-18 26l21 26l-23 26"/>
  <path class="brass" d="M106 46l104 -26l2 9l-103 29z"/>
  <Cog x={128} y={47} radius={13}/>
  <Cog x={128} y={200} radius={17}/>
  <g class="swings">
    <path d="M204 30v34"/>
    <path class="cream" d="M204 74c14 0 22 36 0 36s-14 -36 0 -36z"/>
    <path class="brass" d="M204 60q26 14 15 38q0 -22 -15 -30q-15 8 -15 30q-11 -24 15 -38z"/>
  </g>
}

view Kettle() {
  <path class="copper" d="M226 204q22 0 24 -42l-10 -2q-2 22 -16 22z"/>
  <path class="wood" d="M176 172c-8 -52 56 -52 48 0h-6c6 -42 -42 -42 -36 0z"/>
  <path class="copper" d="M164 214c-4 -66 76 -66 72 0z"/>
  <path class="brass" d="M160 214h80v16h-80z"/>
  <circle class="cream" cx="200" cy="192" r="11"/>
  <path d="M200 192l6 -6M172 222h1M190 222h1M209 222h1M227 222h1"/>
  <path class="cream puffs" d="M242 150a7 7 0 0 1 0 -14a8 8 0 0 1 15 2a6 6 0 0 1 -2 12z"/>
}

view Coil() {
  <path class="toast hops" d="M284 182v-32c-12 -24 60 -24 48 0v32z"/>
  <path class="iron" d="M268 230v-46q0 -12 12 -12h56q12 0 12 12v46z"/>
  <rect class="orange" x="277" y="186" width="62" height="32" rx="6"/>
  <path d="M281 208c14 -24 18 4 8 2s18 -34 16 -4s-14 -8 2 -12s12 20 6 16s8 -26 22 -4"/>
}

view Pump() {
  <path
    class="copper"
    d="M400 140V84q0 -24 -24 -24h-50q-24 0 -24 24h12q0 -12 12 -12h50q12 0 12 12v56z"
  />
  <path class="brass" d="M298 84h20l-5 12h-10z"/>
  <path class="orange drips" d="M308 100q10 16 0 16t0 -16z"/>
  <rect class="glass" x="364" y="144" width="60" height="86" rx="12"/>
  <path class="orange" d="M369 172q12 -8 25 0t25 0v46q0 7 -7 7h-36q-7 0 -7 -7z"/>
  <path d="M394 146v8l10 7l-20 12l20 12l-20 12l20 12l-10 7"/>
  <rect class="red" x="368" y="132" width="52" height="14" rx="3"/>
  <Cog x={394} y={100} radius={15}/>
}
