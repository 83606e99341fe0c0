// The diagram of who had each idea from whom.
import ../art/cameo { Cameo }
import ../art/chart { Arrow, Node }
import ../rules/inventions { Part }
import ../rules/lineage { Discovery }
import ../rules/plaque { Line }
import ../session

pub view Diagram() {
  live lacking =
    session.plaque.lines.filter(line => line.credit == :paradox).map(line => line.part.noun())
  live summary: Text = if @lacking.is_empty() {
    "No idea lacks an origin"
  } else {
    "Still lacking an origin: {@lacking.join(", ")}"
  }

  <svg
    class="diagram"
    viewBox="0 0 {chart.width} {chart.height}"
    style.--focus={chart.column_center(session.shop, session.selected) / chart.width}
    role="img"
    aria-label={@summary}
  >
    <Bands/>
    for line in session.plaque.lines { <Column line={line}/> }
    for arrow in chart.arrows(session.shop) { <Strand arrow={arrow}/> }
    for discovery in session.shop.lineage.discoveries key discovery.part {
      <Root discovery={discovery}/>
    }
    for node in chart.nodes(session.shop) { <Holder node={node}/> }
  </svg>
  <p class="legend">
    <span class="looped">"No chain reaches a discovery"</span>
    <span class="rooted">"Leads from an honest discovery"</span>
    <span class="spare">"Harmless hearsay"</span>
  </p>
}

view Bands() {
  <rect class="future" width={chart.width} height={chart.horizon}/>
  <rect class="ground" y={chart.ground} width={chart.width} height={chart.height - chart.ground}/>
  <text class="band" x="8" y="18">"1999"</text>
  <text class="band" x="8" y={chart.ground - 8.0}>"1899"</text>
  if session.shop.diary.is_empty() {
    <text class="caption" x={chart.width / 2.0} y="66">
      "As you build, each idea is traced to its source here. It has to reach the ground."
    </text>
    <text class="caption" x={chart.width / 2.0} y={chart.ground + 36.0}>
      "The solid ground of honest discovery"
    </text>
  }
}

// Clicking a column is a shortcut for its tab, which the keyboard can reach.
view Column(line: Line) {
  live center = chart.column_center(session.shop, line.part)
  live width = chart.column_width(session.shop)

  <g
    class="column"
    role="presentation"
    class.selected={line.part == session.selected}
    on.click={session.select(line.part)}
  >
    <rect x={@center - @width / 2.0} width={@width} height={chart.height}/>
    <text class="heading" x={@center} y="15">{line.part.title}</text>
    <g class="verdict" transform="translate({@center} {chart.ground + 31.0})">
      match line.credit {
        :unbuilt => {}
        :paradox => {
          <text class="looped">"No origin"</text>
          <text class="how" y="17">"invented by nobody"</text>
        }
        :origin(discovery) => {
          <text class="rooted">"{discovery.person.short_name()}, week {discovery.week}"</text>
          <text class="how" y="17">
            if discovery.part == line.part {
              "honest discovery"
            } else {
              "via the {discovery.part.noun()}"
            }
          </text>
        }
      }
    </g>
    if line.credit == :unbuilt { <Vacancy part={line.part} center={@center}/> }
  </g>
}

view Vacancy(part: Part, center: F64) {
  <g class="vacancy" transform="translate({center} 200)">
    <circle r="19"/>
    <text class="query" y="7">"?"</text>
    <text y="40">"{part.weeks} weeks’ work"</text>
  </g>
}

view Strand(arrow: Arrow) {
  <g
    class="arrow"
    class.looped={arrow.strand == :looped}
    class.rooted={arrow.strand == :rooted}
    class.spare={arrow.strand == :spare}
    data-link={arrow.name}
  >
    <path class="shaft" d={arrow.path}/>
    <path
      class="head"
      d="M-6 -6L7 0L-6 6z"
      transform="translate({arrow.head.pair()}) rotate({arrow.degrees})"
    />
  </g>
}

view Root(discovery: Discovery) {
  live top = chart.place(session.shop, discovery.idea())

  <g
    class="root rooted"
    data-part={discovery.part.name}
    transform="translate({@top.x} {chart.ground})"
  >
    <path class="shaft" d="M0 0V{@top.y - chart.ground}"/>
    <path class="head" d="M0 -13L4 -4L13 0L4 4L0 13L-4 4L-13 0L-4 -4z"/>
  </g>
}

view Holder(node: Node) {
  <g
    class="holder"
    class.looped={node.is_paradoxical}
    data-idea={node.name}
    transform="translate({node.at.pair()})"
  >
    <circle class="ring" r="18"/>
    match node.idea.holder {
      :person(person) => <Cameo person={person}/>
      :museum => <path class="glyph" d="M-11 -8h22v16h-22zM-6 -3h12M-4 3h8"/>
      :visitor => <path class="glyph" d="M-7 -10h14L-7 10h14z"/>
    }
    <text y={if node.idea.holder is :person(_) { 33 } else { -25 }}>
      {chart.holder_name(node.idea.holder)}
    </text>
  </g>
}
