import ./cog { Cog }
import ./machine { Fitting }
import ../rules/plaque { Plaque }

pub view OmnibusWhale(plaque: Plaque?) {
  <path
    class="wood"
    d="M156 300l18 -60h22l18 60h-13l-16 -44l-16 44zM296 300l18 -60h22l18 60h-13l-16 -44l-16 44z"
  />
  <Fitting plaque={plaque} part={:tail}><Tail/></Fitting>
  <Fitting plaque={plaque} part={:spout}><Spout/></Fitting>
  <Fitting plaque={plaque} part={:lure}><Lure/></Fitting>
  <Fitting plaque={plaque} part={:hull}><Hull/></Fitting>
  <Fitting plaque={plaque} part={:battery}><Battery/></Fitting>
  <Fitting plaque={plaque} part={:gill}>
    for x in [316, 302, 288] { <path class="brass" d="M{x} 134q28 30 0 62q8 -31 0 -62z"/> }
  </Fitting>
  <Fitting plaque={plaque} part={:fin}>
    <path class="copper swings" d="M282 218q6 52 -52 66q8 -10 4 -18q12 -4 8 -18q12 -6 12 -28z"/>
    <Cog x={268} y={220} radius={12}/>
  </Fitting>
}

view Hull() {
  <path class="blue" d="M92 166Q170 92 300 92q112 0 112 92q0 70 -130 70Q140 254 92 196z"/>
  <path class="cream" d="M410 200q-12 54 -128 54q-84 0 -138 -22q150 10 184 -26q44 10 82 -6z"/>
  <path d="M128 140q-12 40 0 84M178 112v8M226 99v12M274 94v14M346 212l-8 34M370 212l-8 26M391 208l-6 20"/>
  for x in [162, 206, 250] {
    <circle class="brass" cx={x} cy="146" r="17"/>
    <circle class="glow" cx={x} cy="146" r="12"/>
    <path class="iron" d="M{x - 8} 151h16h-4v-11h-8v11"/>
  }
  <circle class="cream" cx="362" cy="166" r="13"/>
  <circle class="iron" cx="365" cy="167" r="5"/>
}

view Tail() {
  <path
    class="blue flaps"
    d="M106 204Q44 190 42 124Q6 114 2 72q34 2 50 26q16 -24 50 -22q-4 38 -36 48q6 34 44 36z"
  />
  <Cog x={78} y={172} radius={16}/>
}

view Spout() {
  <path
    class="glass hops"
    d="M262 72q-6 -34 -38 -28q8 -30 36 -4q8 -34 16 0q28 -26 36 4q-32 -6 -38 28z"
  />
  <path class="red" d="M256 98V74h-6V64h36v10h-6v24z"/>
}

view Battery() {
  <rect class="glass" x="146" y="180" width="90" height="36" rx="8"/>
  <path
    class="green rocks"
    d="M156 202q12 -20 26 -8t26 -4q18 -6 18 6q-8 6 -16 4q-16 16 -30 4t-24 -2z"
  />
  <path class="copper" d="M140 177h10v42h-10zM232 177h10v42h-10z"/>
}

view Lure() {
  <path class="brass" d="M340 102C340 20 416 8 420 56h-5C410 18 350 30 350 104z"/>
  <circle class="beam" cx="417" cy="72" r="30"/>
  <circle class="glow" cx="417" cy="72" r="14"/>
  <path class="copper" d="M409 52h16v9h-16z"/>
}
