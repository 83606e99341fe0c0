// Whether a loop that no move mends at once could still be mended.
import ./cast { Rival }
import ./future { is_hopeless, next_hint }
import ./gadgets { Gadget, is_used }
import ./inventions { Part }
import ./moves { Move }
import ./plaque { credit_for }
import ./workshop { Workshop }

// Repairs only get harder as the weeks go by, so such a loop needs a gadget. This plays on, to see
// whether the future that lends one can be brought about in time. A wait or a repair that fails
// changes nobody's credit, so it would spend a week and bring that future no nearer.
pub fn can_mend_later(shop: Workshop, part: Part) -> Bool {
  if credit_for(shop, part) != :paradox { return true }
  if not would_gadget_mend(shop, part) { return false }
  shop.allowed_moves()
    .filter(move => move.method.builds() or shop.discovery_from(move) is not none)
    .any(move => can_mend_later(after_next_visit(shop, move), part))
}

// The move brings a visitor, whose hint is one more thing to borrow.
fn after_next_visit(shop: Workshop, move: Move) -> Workshop {
  var later = shop.after(move)
  if next_hint(later) is some(part) { later.overhear(part) }
  later
}

// Whether an unused gadget would mend the loop, supposing that it were on loan now. If not, none
// ever will. A week adds at most one loop, so at best the stopwatch wins that week back.
fn would_gadget_mend(shop: Workshop, part: Part) -> Bool {
  if is_hopeless(shop) { return false }

  timed = Move { part, method: :experiment, gadget: :stopwatch }
  if not is_used(shop, :stopwatch) and shop.weeks_for(timed) <= shop.weeks_left() { return true }

  for rival in Rival.all {
    if shop.refusal(Move { part, method: :mail(rival) }) is not none { continue }
    for gadget in [Gadget.fax, :envelope] {
      if not is_used(shop, gadget) and shop.would_solve(rival, part, gadget) { return true }
    }
  }

  shop.building(part)?.move.method == :adapt
    and part.parent() is some(parent)
    and would_gadget_mend(shop, parent)
}
