// Whether a loop that no move mends at once could still be mended.
import ./cast { Rival }
import ./future { is_hopeless }
import ./gadgets { Gadget, is_used }
import ./game { after_step }
import ./inventions { Part }
import ./moves { Move }
import ./plaque { credit_for }
import ./workshop { Workshop }

// Repairs only get harder as the weeks go by, so such a loop needs a gadget. This plays on, to see
// whether the future that lends one can be brought about in time.
pub fn can_mend_later(shop: Workshop, part: Part) -> Bool {
  if credit_for(shop, part) != :paradox { return true }
  useful = Gadget.all.filter(gadget => would_mend(shop, part, gadget))
  if useful.is_empty() { return false }
  shop.allowed_moves()
    .filter(move => is_worth_trying(shop, move, useful))
    .any(move => can_mend_later(after_step(shop, :move(move)) else panic("it's allowed"), part))
}

// Trying everything would keep the player waiting. A repair that fails brings no future nearer, and
// nor does a wait. Borrowing only helps the stopwatch's, since with no time for an experiment
// there's none for a rival to win the new part at their usual pace.
fn is_worth_trying(shop: Workshop, move: Move, useful: [Gadget]) -> Bool {
  match move.method {
    :borrow => useful.has(:stopwatch)
    :credit(_) | :mail(_) => shop.discovery_from(move) is not none
    :discover | :adapt | :experiment => true
  }
}

// Whether the gadget could still be lent, and would mend the loop if it were on loan now. If not,
// it never will. A week adds at most one loop, so at best the stopwatch wins that week back.
fn would_mend(shop: Workshop, part: Part, gadget: Gadget) -> Bool {
  if is_used(shop, gadget) or is_hopeless(shop) { return false }
  mends_here = match gadget {
    :stopwatch => shop.weeks_for(Move { part, method: :experiment, gadget }) <= shop.weeks_left()
    :fax | :envelope => Rival.all.any(rival => {
      shop.would_solve(rival, part, gadget)
        and shop.refusal(Move { part, method: :mail(rival) }) is none
    })
    :biography | :drill | :thermos => return false
  }

  if mends_here { return true }
  shop.building(part)?.move.method == :adapt
    and part.parent() is some(parent)
    and would_mend(shop, parent, gadget)
}
