import ./cog { Cog }
import ./machine { Fitting }
import ../rules/plaque { Plaque }

pub view CloudBicycle(plaque: Plaque?) {
  <Fitting plaque={plaque} part={:gas}><Balloon/></Fitting>
  <Fitting plaque={plaque} part={:varnish}><Wing/></Fitting>
  <Wheel x={150}/>
  <Wheel x={300}/>
  <path class="tube" d="M150 261l42 -58h90l-62 58zM220 261l-33 -70M300 261l-24 -80h-16"/>
  <path class="wood" d="M170 184q16 -6 36 4q-22 12 -36 -4z"/>
  <Fitting plaque={plaque} part={:propeller}><Propeller/></Fitting>
  <Fitting plaque={plaque} part={:gearbox}>
    <Cog x={234} y={221} radius={13}/>
    <Cog x={222} y={259} radius={22}/>
  </Fitting>
  <Fitting plaque={plaque} part={:dynamo}><Dynamo/></Fitting>
  <Fitting plaque={plaque} part={:lamp}><Lamp/></Fitting>
}

view Wheel(x: Int) {
  <g transform="translate({x} 261)">
    <circle class="tire" r="36"/>
    <path class="spokes spins" d="M-34 0h68M0 -34v68M-24 -24l48 48M-24 24l48 -48"/>
  </g>
}

view Balloon() {
  <path class="spokes" d="M140 104l50 98M200 114l-10 88M250 114l30 88M305 104l-25 98"/>
  <path class="green" d="M100 58L48 16l10 42l-10 42z"/>
  <ellipse class="red" cx="220" cy="58" rx="142" ry="56"/>
  <ellipse class="cream" cx="220" cy="58" rx="142" ry="37"/>
  <ellipse class="red" cx="220" cy="58" rx="142" ry="14"/>
  <path class="brass" d="M356 44q22 14 0 28zM212 114h22l-4 12h-14z"/>
}

view Wing() {
  <g class="flaps">
    <path class="glass" d="M200 204Q160 110 66 122q22 10 18 30q24 0 26 24q22 -4 32 20q30 -6 58 8z"/>
    <path d="M200 204Q150 140 84 152M200 204q-40 -36 -90 -28"/>
  </g>
}

view Propeller() {
  <path class="iron" d="M46 207h140v7H46z"/>
  <path class="wood whirls" d="M46 210c-30 -76 30 -76 0 0c30 76 -30 76 0 0z"/>
  <path class="brass" d="M54 200v21q-24 -2 -26 -10q2 -9 26 -11z"/>
}

view Dynamo() {
  <path class="cream" d="M376 140a14 14 0 0 1 0 -28a20 20 0 0 1 38 -4a16 16 0 0 1 4 32z"/>
  <path class="copper" d="M304 172l62 -24v-18h5v16h9v-16h5v16h9v-16h5v16h9v-16h5v23h-45l-62 25z"/>
  <rect class="copper" x="280" y="160" width="38" height="38" rx="10"/>
  <path class="glow" d="M303 164l-13 17h8l-3 13l14 -18h-8z"/>
}

view Lamp() {
  <path class="beam" d="M344 200l96 -26v80l-96 -26z"/>
  <path class="brass" d="M288 210h20q8 -14 34 -16v40q-26 -2 -34 -16h-20z"/>
  <ellipse class="glow" cx="342" cy="214" rx="8" ry="20"/>
}
