// Whether a loop that no move mends at once could still be mended.
//
// A repair never gets easier by itself. An experiment has fewer weeks to fit in, a clue is solved
// no sooner, and whether a credit works was settled when the hint was used. So such a loop needs a
// gadget that changes a repair, and this plays on to see whether its future can come in time.
//
// Trying all play would be too slow for the bench, so the search skips what can't help. The reasons
// rest on today's tables. story/situation.tests compares it with a search that skips nothing.
import ./cast { Rival }
import ./future { is_hopeless }
import ./gadgets { Gadget, is_used }
import ./game { after_step }
import ./inventions { Part }
import ./moves { Move }
import ./plaque { credit_for }
import ./workshop { Workshop }

pub fn can_mend_later(shop: Workshop, part: Part) -> Bool {
  if credit_for(shop, part) != :paradox { return true }
  useful = Gadget.all.filter(gadget => would_mend(shop, part, gadget))
  if useful.is_empty() { return false }
  shop.allowed_moves()
    .filter(move => is_worth_trying(shop, move, useful))
    .any(move => can_mend_later(after_step(shop, :move(move)) else panic("it's allowed"), part))
}

// The stopwatch comes when loops lead on the plaque, and the fax machine or the envelope when a
// rival does. A step is skipped if it can't bring that nearer:
//
// - A wait, or a credit or a clue that fails, spends a week and leaves every part's credit as it
//   was. A failed repair does bring a new hint, but any hint will do to make a loop, and there's
//   always one at hand while a part is missing.
// - Borrowing adds a loop, so it's tried for the stopwatch. It would help a rival only if they then
//   solved that part at their usual pace, since the fax machine has to be kept for our own loop.
//   There's never time for that. An experiment on our loop doesn't fit, and none takes longer than
//   a hint, a letter and a rival's work. prospects.tests checks that of the tables.
fn is_worth_trying(shop: Workshop, move: Move, useful: [Gadget]) -> Bool {
  match move.method {
    :borrow => useful.has(:stopwatch)
    :credit(_) | :mail(_) => shop.discovery_from(move) is not none
    :discover | :adapt | :experiment => true
  }
}

// Whether the gadget would mend the loop if it were on loan now, here or at a part that this one
// was adapted from. If not, no later play can use it to:
//
// - A used gadget is never lent again. Nor is any once the machine can't be finished, since a week
//   builds at most one part, so the future stays The Gray Footnote.
// - A clue that's too late now, or has already been sent, will be no better later.
// - The stopwatch saves a week for each new loop, but making that loop spends at least a week.
// - The other gadgets only build parts.
fn would_mend(shop: Workshop, part: Part, gadget: Gadget) -> Bool {
  if is_used(shop, gadget) or is_hopeless(shop) { return false }
  mends_here = match gadget {
    :stopwatch => shop.weeks_for(Move { part, method: :experiment, gadget }) <= shop.weeks_left()
    :fax | :envelope => Rival.all.any(rival => {
      shop.would_solve(rival, part, gadget)
        and shop.refusal(Move { part, method: :mail(rival) }) is none
    })
    :biography | :drill | :thermos => return false
  }

  if mends_here { return true }
  shop.building(part)?.move.method == :adapt
    and part.parent() is some(parent)
    and would_mend(shop, parent, gadget)
}
