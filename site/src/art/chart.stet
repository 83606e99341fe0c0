// Lays out a workshop's lineage, with a column for each part. The future is at the top, and honest
// discoveries are in the ground at the bottom.
import ../rules/inventions { Part }
import ../rules/lineage { Holder, Idea, Link, held_by }
import ../rules/workshop { Workshop }

pub const width = 980.0
pub const height = 400.0
pub const horizon = 118.0
pub const ground = 340.0

pub data Point { x: F64, y: F64 }

// An arrow is `spare` if the idea has an origin, but by another way.
pub type Strand = looped | rooted | spare

pub data Node { key name: Text, idea: Idea, at: Point, is_paradoxical: Bool }

// An arrow runs the way that the idea traveled, and has its head halfway along.
pub data Arrow { key name: Text, path: Text, head: Point, degrees: F64, strand: Strand }

pub fn column_width(shop: Workshop) -> F64 { width / F64(shop.invention.parts().size) }

pub fn column_center(shop: Workshop, part: Part) -> F64 {
  column = shop.invention.parts().find(part) else panic("only a machine's own parts are built")
  (F64(column) + 0.5) * column_width(shop)
}

// Here x is a share of the column's width, measured from its center.
table seat(holder: Holder) -> Point {
  :visitor               => Point { x: -0.3, y: 84.0 }
  :museum                => Point { x: 0.12, y: 56.0 }
  :person(:rival(_))     => Point { x: 0.31, y: 150.0 }
  :person(:assistant(_)) => Point { x: 0.12, y: 222.0 }
  :person(:player)       => Point { x: -0.24, y: 280.0 }
}

pub fn place(shop: Workshop, idea: Idea) -> Point {
  spot = seat(idea.holder)
  Point { x: column_center(shop, idea.part) + spot.x * column_width(shop), y: spot.y }
}

pub fn holder_name(holder: Holder) -> Text {
  match holder {
    :person(person) => person.short_name()
    :museum => "Plaque"
    :visitor => "Visitor"
  }
}

fn name_of(idea: Idea) -> Text { "{holder_name(idea.holder)} ({idea.part.noun()})" }

pub fn nodes(shop: Workshop) -> List<Node> {
  claim every node in result { node.is_paradoxical == shop.lineage.has_no_origin(node.idea) }

  // No idea is left out, so a loop can't go unmarked by going undrawn.
  claim every link in shop.lineage.links {
    (any node in result { node.idea == link.idea })
      and (any node in result { node.idea == link.source })
  }

  var ideas = Set.of(shop.lineage.links.flat_map(link => [link.idea, link.source]))
  for discovery in shop.lineage.discoveries {
    invariant every link in shop.lineage.links { ideas.has(link.idea) and ideas.has(link.source) }

    ideas.add(discovery.idea())
  }

  var placed = List<Node>()
  for idea in ideas {
    invariant every known in ideas {
      _rest.has(known) or (any node in placed { node.idea == known })
    }

    is_paradoxical = shop.lineage.is_paradoxical(idea)
    placed.push(Node { name: name_of(idea), idea, at: place(shop, idea), is_paradoxical })
  }

  placed
}

pub fn arrows(shop: Workshop) -> List<Arrow> {
  claim result.size == shop.lineage.links.size
  claim every i, link in shop.lineage.links {
    (result[i].strand == :looped) == shop.lineage.has_no_origin(link.idea)
  }

  rooted = links_to_origins(shop)
  shop.lineage.links.map(link => {
    if shop.lineage.is_paradoxical(link.idea) { return arrow(shop, link, :looped) }
    arrow(shop, link, if rooted.has(link) { :rooted } else { :spare })
  })
}

// The links by which the machine's parts reach their discoveries.
fn links_to_origins(shop: Workshop) -> Set<Link> {
  var links = Set<Link>()
  for part in shop.invention.parts() {
    origin = shop.lineage.origin(held_by(:player, part)) else continue
    for i in 1..origin.chain.size {
      links.add(Link { idea: origin.chain[i - 1], source: origin.chain[i] })
    }
  }

  links
}

// How far an arrow bows to its right, as a share of its length, to keep clear of other nodes.
table bow(from: Holder, to: Holder) -> F64 {
  :person(:player) | :person(:player)   => 0.36
  :person(:player) | :person(:rival(_)) => 0.75
  :person(_)       | :museum            => 0.08
  :museum          | _                  => 0.25
  _                | _                  => 0.2
}

fn arrow(shop: Workshop, link: Link, strand: Strand) -> Arrow {
  (from, to) = (place(shop, link.source), place(shop, link.idea))
  (dx, dy) = (to.x - from.x, to.y - from.y)
  bend = bow(link.source.holder, link.idea.holder)
  middle = halfway(from, to)
  control = Point { x: middle.x - dy * bend, y: middle.y + dx * bend }
  Arrow {
    name: "{name_of(link.source)} → {name_of(link.idea)}",
    path: "M{from.pair()} Q{control.pair()} {to.pair()}",
    head: halfway(middle, control),
    degrees: dy.atan2(dx).to_degrees(),
    strand,
  }
}

fn halfway(a: Point, b: Point) -> Point { Point { x: (a.x + b.x) / 2.0, y: (a.y + b.y) / 2.0 } }

pub fn Point.pair(self) -> Text { "{@x.to_fixed(0)} {@y.to_fixed(0)}" }
