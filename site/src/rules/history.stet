// What a diary of moves says really happened. These words are only for claims, and are written
// apart from the code that they check.
import ./inventions { Part }
import ./lineage { Lineage, Link }
import ./moves { Method, Move }
import ./workshop { Entry }

pub spec fn was_made(diary: [Entry], method: Method, part: Part) -> Bool {
  any entry in diary { entry.move == Move { part, method } }
}

// Whether the idea really was had from that source. Each row is a learner and a teacher.
pub spec fn is_true_link(diary: [Entry], link: Link) -> Bool {
  part = link.idea.part
  is_same_part = link.source.part == part
  match (link.idea.holder, link.source.holder) {
    (:person(:player), :person(:player)) =>
      part.parent() == link.source.part and was_made(diary, :adapt, part)
    (:person(:player), :visitor) | (:visitor, :museum) | (:museum, :person(:player)) =>
      is_same_part and was_made(diary, :borrow, part)
    (:museum, :person(:assistant(who))) | (:person(:assistant(who)), :person(:player)) =>
      is_same_part and was_made(diary, :credit(who), part)
    (:museum, :person(:rival(who))) | (:person(:rival(who)), :person(:player)) =>
      is_same_part and was_made(diary, :mail(who), part)
    else => false
  }
}

// No link is missing, and none is made up.
pub spec fn has_true_links(diary: [Entry], lineage: Lineage) -> Bool {
  every link: Link { lineage.links.has(link) == is_true_link(diary, link) }
}
