// Draws an invention in a box of 440 by 300. A missing part is chalked in, and a paradoxical one
// isn't quite there.
import ../rules/inventions { Invention, Part }
import ../rules/plaque { Plaque }
import ./breakfast_engine { BreakfastEngine }
import ./cloud_bicycle { CloudBicycle }
import ./omnibus_whale { OmnibusWhale }

// With no plaque, the machine is drawn whole.
pub view Machine(invention: Invention, plaque: Plaque? = none) {
  <g class="machine">
    match invention {
      :breakfast => <BreakfastEngine plaque={plaque}/>
      :bicycle => <CloudBicycle plaque={plaque}/>
      :whale => <OmnibusWhale plaque={plaque}/>
    }
  </g>
}

pub view Fitting(plaque: Plaque?, part: Part, children: view()) {
  live credit = plaque?.lines.first_where(line => line.part == part)?.credit

  <g
    class="fitting"
    class.chalked={@credit is some(:unbuilt)}
    class.ghostly={@credit is some(:paradox)}
    data-part={part.name}
  >
    <title>{part.title}</title>
    children()
  </g>
}
