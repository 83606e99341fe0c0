part of history

// The search along the links finds the part's originator, and finds nothing only if it has none.
pub proof fn origin_is_originator(diary: [Entry], lineage: Lineage, part: Part) {
  require has_true_links(diary, lineage), is_orderly(diary), has_true_discoveries(diary, lineage)
  claim lineage.origin(held_by(:player, part))?.discovery == originator(diary, lineage, part)

  if lineage.origin(held_by(:player, part)) is some(found) {
    chain_keeps_originator(diary, lineage, found.chain, found.chain.size - 1)
  } else if originator(diary, lineage, part) is some(discovery) {
    pedigree_is_chain(diary, lineage, part, discovery)
  }
}

// A chain only passes from one part to another where the first has no discovery of its own.
proof fn chain_keeps_originator(diary: [Entry], lineage: Lineage, chain: [Idea], at: Int) {
  require has_true_links(diary, lineage), is_orderly(diary), has_true_discoveries(diary, lineage)
  require 0 <= at < chain.size, lineage.is_chain(chain, chain[0], chain[chain.size - 1])
  require every i in 0..at { lineage.is_secondhand(chain[i]) }
  claim originator(diary, lineage, chain[at].part) == originator(diary, lineage, chain[0].part)

  if at > 0 {
    chain_keeps_originator(diary, lineage, chain, at - 1)
    prove is_true_link(diary, Link { idea: chain[at - 1], source: chain[at] })
  }
}

// The way that a discovery took to the player's idea for a part, from the last step to the first.
spec fn pedigree(part: Part, discovery: Discovery) -> [Idea] {
  decreases Int(part)
  claim 1 <= result.size <= Int(part) + 4

  mine = held_by(:player, part)
  if discovery.part != part and part.parent() is some(parent) {
    return [mine] + pedigree(parent, discovery)
  }

  if discovery.person == :player { return [mine] }
  [mine, Idea { part, holder: :visitor }, Idea { part, holder: :museum }, discovery.idea()]
}

proof fn pedigree_is_chain(diary: [Entry], lineage: Lineage, part: Part, discovery: Discovery) {
  require has_true_links(diary, lineage), is_orderly(diary), has_true_discoveries(diary, lineage)
  require originator(diary, lineage, part) == discovery
  decreases Int(part)
  claim lineage.discoveries.has(discovery)
  claim lineage.is_chain(pedigree(part, discovery), held_by(:player, part), discovery.idea())

  if own_discovery(lineage, part) is none and part.parent() is some(parent) {
    pedigree_is_chain(diary, lineage, parent, discovery)
  }
}
