// What a diary of moves says really happened. These words are only for claims, and are written
// apart from the code that they check.
import ./inventions { Part }
import ./lineage { Discovery, Idea, Lineage, Link, held_by }
import ./moves { Method, Move }
import ./workshop { Entry, Workshop }

part proofs/history

pub spec fn was_made(diary: [Entry], method: Method, part: Part) -> Bool {
  any entry in diary { entry.move.part == part and entry.move.method == method }
}

// Whether the idea really was had from that source. Each row is a learner and a teacher.
pub spec fn is_true_link(diary: [Entry], link: Link) -> Bool {
  part = link.idea.part
  is_same_part = link.source.part == part
  match (link.idea.holder, link.source.holder) {
    (:person(:player), :person(:player)) =>
      part.parent() == link.source.part and was_made(diary, :adapt, part)
    (:person(:player), :visitor) | (:visitor, :museum) | (:museum, :person(:player)) =>
      is_same_part and was_made(diary, :borrow, part)
    (:museum, :person(:assistant(who))) | (:person(:assistant(who)), :person(:player)) =>
      is_same_part and was_made(diary, :credit(who), part)
    (:museum, :person(:rival(who))) | (:person(:rival(who)), :person(:player)) =>
      is_same_part and was_made(diary, :mail(who), part)
    else => false
  }
}

// No link is missing, and none is made up.
pub spec fn has_true_links(diary: [Entry], lineage: Lineage) -> Bool {
  every link: Link { lineage.links.has(link) == is_true_link(diary, link) }
}

pub spec fn was_built(diary: [Entry], part: Part) -> Bool {
  was_made(diary, :discover, part)
    or was_made(diary, :adapt, part)
    or was_made(diary, :borrow, part)
}

// A borrowed part was built in no other way, and no other part had a credit or a clue.
pub spec fn is_orderly(diary: [Entry]) -> Bool {
  every entry in diary {
    match entry.move.method {
      :discover | :adapt => not was_made(diary, :borrow, entry.move.part)
      :credit(_) | :mail(_) => was_made(diary, :borrow, entry.move.part)
      :borrow | :experiment => true
    }
  }
}

spec fn is_accounted_for(diary: [Entry], discovery: Discovery) -> Bool {
  part = discovery.part
  was_built(diary, part) and match discovery.person {
    :player => was_made(diary, :discover, part) or was_made(diary, :experiment, part)
    :assistant(who) => was_made(diary, :credit(who), part)
    :rival(who) => was_made(diary, :mail(who), part)
  }
}

// Each discovery came from a move that involved its discoverer, and no part has two.
pub spec fn has_true_discoveries(diary: [Entry], lineage: Lineage) -> Bool {
  every discovery in lineage.discoveries {
    is_accounted_for(diary, discovery) and own_discovery(lineage, discovery.part) == discovery
  }
}

pub spec fn own_discovery(lineage: Lineage, part: Part) -> Discovery? {
  lineage.discoveries.first_where(discovery => discovery.part == part)
}

// A part belongs to its own discoverer. If it has none and was adapted, it belongs to whoever
// its parent does.
pub spec fn originator(diary: [Entry], lineage: Lineage, part: Part) -> Discovery? {
  decreases Int(part)

  if own_discovery(lineage, part) is some(discovery) { return discovery }
  if not was_made(diary, :adapt, part) { return none }
  originator(diary, lineage, try part.parent())
}

// The part is the ancestor itself, or was adapted from it in any number of steps.
pub spec fn grew_from(diary: [Entry], part: Part, ancestor: Part) -> Bool {
  decreases Int(part)

  if part == ancestor { return true }
  parent = part.parent() else return false
  was_made(diary, :adapt, part) and grew_from(diary, parent, ancestor)
}
