part of history

// The search along the links finds the part's originator, and finds nothing only if it has none.
pub proof fn origin_is_originator(diary: [Entry], lineage: Lineage, part: Part) {
  require has_true_links(diary, lineage), is_orderly(diary), has_true_discoveries(diary, lineage)
  claim lineage.origin(held_by(:player, part))?.discovery == originator(diary, lineage, part)

  if lineage.origin(held_by(:player, part)) is some(found) {
    chain_keeps_originator(diary, lineage, found.chain, found.chain.size - 1)
  } else if originator(diary, lineage, part) is some(discovery) {
    pedigree_is_chain(diary, lineage, part, discovery)
  }
}

pub proof fn loop_has_no_originator(diary: [Entry], lineage: Lineage, part: Part) {
  require has_true_links(diary, lineage), is_orderly(diary), has_true_discoveries(diary, lineage)
  claim lineage.has_no_origin(held_by(:player, part)) == (originator(diary, lineage, part) is none)

  if originator(diary, lineage, part) is some(discovery) {
    pedigree_is_chain(diary, lineage, part, discovery)
  } else {
    prove every made in lineage.discoveries {
      every chain: List<Idea> {
        not lineage.is_chain(chain, held_by(:player, part), made.idea())
      }
    } by {
      if lineage.is_chain(chain, held_by(:player, part), made.idea()) {
        chain_keeps_originator(diary, lineage, chain, chain.size - 1)
      }
    }
  }
}

// A chain only passes from one part to another where the first has no discovery of its own.
proof fn chain_keeps_originator(diary: [Entry], lineage: Lineage, chain: [Idea], at: Int) {
  require has_true_links(diary, lineage), is_orderly(diary), has_true_discoveries(diary, lineage)
  require 0 <= at < chain.size, lineage.is_chain(chain, chain[0], chain[chain.size - 1])
  require originator(diary, lineage, chain[0].part) is none
    or (every i in 0..at { lineage.is_secondhand(chain[i]) })
  claim originator(diary, lineage, chain[at].part) == originator(diary, lineage, chain[0].part)

  if at > 0 {
    chain_keeps_originator(diary, lineage, chain, at - 1)
    prove is_true_link(diary, Link { idea: chain[at - 1], source: chain[at] })
  }
}

// The way that a discovery took to the player's idea for a part, from the last step to the first.
spec fn pedigree(part: Part, discovery: Discovery) -> [Idea] {
  decreases Int(part)
  claim 1 <= result.size <= Int(part) + 4

  mine = held_by(:player, part)
  if discovery.part != part and part.parent() is some(parent) {
    return [mine] + pedigree(parent, discovery)
  }

  if discovery.person == :player { return [mine] }
  [mine, Idea { part, holder: :visitor }, Idea { part, holder: :museum }, discovery.idea()]
}

proof fn pedigree_is_chain(diary: [Entry], lineage: Lineage, part: Part, discovery: Discovery) {
  require has_true_links(diary, lineage), is_orderly(diary), has_true_discoveries(diary, lineage)
  require originator(diary, lineage, part) == discovery
  decreases Int(part)
  claim lineage.discoveries.has(discovery)
  claim lineage.is_chain(pedigree(part, discovery), held_by(:player, part), discovery.idea())

  if own_discovery(lineage, part) is none and part.parent() is some(parent) {
    pedigree_is_chain(diary, lineage, parent, discovery)
  }
}

pub proof fn one_more_move(earlier: [Entry], later: [Entry], entry: Entry) {
  require later == earlier + [entry]
  claim every method: Method {
    every part: Part {
      was_made(later, method, part)
        == (was_made(earlier, method, part)
          or (entry.move.part == part and entry.move.method == method))
    }
  }
}

// The two workshops have the same history, apart from one part that had no originator.
spec fn differ_only_in(earlier: Workshop, later: Workshop, changed: Part) -> Bool {
  earlier.originator(changed) is none
    and (every part: Part {
      if part != changed {
        own_discovery(later.lineage, part) == own_discovery(earlier.lineage, part)
          and was_made(later.diary, :adapt, part) == was_made(earlier.diary, :adapt, part)
      }
    })
}

pub proof fn credit_stays(earlier: Workshop, later: Workshop, changed: Part) {
  require differ_only_in(earlier, later, changed)
  claim every part: Part {
    later.originator(part) == earlier.originator(part)
      or (earlier.originator(part) is none and grew_from(later.diary, part, changed))
  } by {
    one_credit_stays(earlier, later, changed, part)
  }
}

proof fn one_credit_stays(earlier: Workshop, later: Workshop, changed: Part, part: Part) {
  require differ_only_in(earlier, later, changed)
  decreases Int(part)
  claim later.originator(part) == earlier.originator(part)
    or (earlier.originator(part) is none and grew_from(later.diary, part, changed))

  if part.parent() is some(parent) { one_credit_stays(earlier, later, changed, parent) }
}
