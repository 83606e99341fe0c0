// Who had each idea from whom, and whether that ever leads back to an honest discovery.
import ./cast { Person }
import ./inventions { Part }

pub type Holder = person(Person) | museum | visitor

// The idea for a part, as one holder has it.
pub data Idea { part: Part, holder: Holder }

// `idea` was learned or adapted from `source`.
pub data Link { idea: Idea, source: Idea }

// Somebody worked a part out without being told the answer.
pub data Discovery { person: Person, part: Part, week: Int }

// An idea may have any number of sources, and the links may form loops.
pub data Lineage { links: List<Link> = [], discoveries: List<Discovery> = [] }

// A chain of sources, from the idea that was asked about back to its discovery.
pub data Origin { chain: List<Idea>, discovery: Discovery }

pub fn held_by(person: Person, part: Part) -> Idea { Idea { part, holder: :person(person) } }

pub fn Discovery.idea(self) -> Idea { held_by(@person, @part) }

// Each idea in the chain has the next as one of its sources.
pub spec fn Lineage.is_chain(self, chain: [Idea], from: Idea, to: Idea) -> Bool {
  chain.size > 0
    and chain[0] == from
    and chain[chain.size - 1] == to
    and (every i in 1..chain.size { @links.has(Link { idea: chain[i - 1], source: chain[i] }) })
}

// Some chain of sources, of any length, leads from the idea to this honest discovery.
pub spec fn Lineage.reaches(self, idea: Idea, discovery: Discovery) -> Bool {
  @discoveries.has(discovery)
    and (any chain: List<Idea> { @is_chain(chain, idea, discovery.idea()) })
}

pub spec fn Lineage.has_no_origin(self, idea: Idea) -> Bool {
  every discovery in @discoveries { not @reaches(idea, discovery) }
}

pub spec fn Lineage.is_secondhand(self, idea: Idea) -> Bool {
  every discovery in @discoveries { discovery.idea() != idea }
}

pub fn Lineage.is_paradoxical(self, idea: Idea) -> Bool {
  claim result == @has_no_origin(idea)

  @origin(idea) is none
}

// Follows sources outward from the idea, and stops at the first honest discovery, since whoever
// made that owes nothing to anything that lies behind it.
pub fn Lineage.origin(self, idea: Idea) -> Origin? {
  claim if result is some(found) {
    @discoveries.has(found.discovery) and @is_chain(found.chain, idea, found.discovery.idea())
  }

  claim if result is some(found) {
    every i in 0..found.chain.size - 1 { @is_secondhand(found.chain[i]) }
  }

  claim if result is none { @is_secondhand(idea) and @has_no_origin(idea) }
  claim terminates

  if @discovery_of(idea) is some(discovery) { return Origin { chain: [idea], discovery } }
  var chains = Map<Idea, List<Idea>>(), unfollowed = copy @links
  chains[idea] = [idea]
  loop {
    invariant chains.has(idea)
    invariant every reached, path in chains { @is_chain(path, idea, reached) }
    invariant every _, path in chains {
      every step in path { @is_secondhand(step) }
    }

    invariant every made in @discoveries { not chains.has(made.idea()) }
    invariant every waiting in unfollowed { @links.has(waiting) }
    invariant every known in @links { unfollowed.has(known) or chains.has(known.source) }
    decreases unfollowed.size

    at = unfollowed.find_where(link => chains.has(link.idea)) else break
    link = unfollowed.remove(at)
    chain = chains[link.idea] + [link.source]
    if @discovery_of(link.source) is some(discovery) { return Origin { chain, discovery } }
    chains[link.source] = chain
  }

  // No link leads out of the ideas that were reached, so no chain does.
  prove every made in @discoveries {
    every path: List<Idea> { not @is_chain(path, idea, made.idea()) }
  } by {
    chain_stays_inside(self, chains, path, idea, made.idea())
  }

  none
}

proof fn chain_stays_inside(
  lineage: Lineage,
  reached: Map<Idea, List<Idea>>,
  chain: [Idea],
  from: Idea,
  to: Idea,
) {
  require reached.has(from)
  require every link in lineage.links {
    if reached.has(link.idea) { reached.has(link.source) }
  }

  claim if lineage.is_chain(chain, from, to) { reached.has(to) }

  if chain.size > 1 {
    chain_stays_inside(lineage, reached, chain[..chain.size - 1], from, chain[chain.size - 2])
  }
}

fn Lineage.discovery_of(self, idea: Idea) -> Discovery? {
  @discoveries.first_where(discovery => discovery.idea() == idea)
}

pub spec fn Lineage.includes(self, earlier: Lineage) -> Bool {
  (every link in earlier.links { @links.has(link) })
    and (every discovery in earlier.discoveries { @discoveries.has(discovery) })
}

pub spec fn is_step_of(chain: [Idea], link: Link) -> Bool {
  any i in 1..chain.size { link == Link { idea: chain[i - 1], source: chain[i] } }
}

// Records that each idea in the chain came from the next.
pub fn Lineage.add_chain(edit self, chain: [Idea]) {
  claim @includes(old self) and @discoveries == old @discoveries
  claim every link: Link {
    @links.has(link) == ((old @links).has(link) or is_step_of(chain, link))
  }

  for i in 1..chain.size { @links.push(Link { idea: chain[i - 1], source: chain[i] }) }
}

// An idea that has an origin keeps one, whatever is added later.
pub proof fn origins_last(earlier: Lineage, later: Lineage, idea: Idea) {
  require later.includes(earlier)
  claim if not earlier.is_paradoxical(idea) { not later.is_paradoxical(idea) }

  if earlier.origin(idea) is some(found) {
    prove later.is_chain(found.chain, idea, found.discovery.idea())
  }
}
