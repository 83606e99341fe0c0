// What the bench says about a part, above its choices.
import ../rules/cast { Rival }
import ../rules/future { is_hopeless }
import ../rules/gadgets { Gadget, is_used }
import ../rules/inventions { Part }
import ../rules/moves { Move }
import ../rules/plaque { Line, credit_for }
import ../rules/workshop { Workshop }
import ./inscriptions { inscription }
import ./leads { leads }

pub fn situation(shop: Workshop, part: Part, inventor: Str) -> Text {
  credit = credit_for(shop, part)
  match credit {
    :unbuilt => leads(shop, part)
    :paradox => advice_on_loop(shop, part)
    :origin(_) => inscription(shop, Line { part, credit }, inventor)
  }
}

// An adapted part can also be mended through one that it grew from.
fn advice_on_loop(shop: Workshop, part: Part) -> Text {
  places = shop.allowed_moves().filter(move => mends(shop, move, part)).map(move => move.part)
  if places.has(part) {
    return "It works, but nobody invented it. Give it an origin."
  }

  if places.first() is some(ancestor) {
    return "It works, but nobody invented it. Give the {ancestor.noun()} an origin."
  }

  if might_mend_later(shop, part) {
    return "Nobody invented it, and only Undo or a later visitor’s gadget can help now."
  }

  "Nobody invented it, and only Undo can help now."
}

fn mends(shop: Workshop, move: Move, part: Part) -> Bool {
  credit_for(shop.after(move), part) != :paradox
}

// Whether an unused gadget would mend the loop, supposing that the next visitor brought it.
fn might_mend_later(shop: Workshop, part: Part) -> Bool {
  if is_hopeless(shop) or shop.weeks_left() < 2 { return false }

  // A week's wait adds at most one loop, so at best the stopwatch wins that week back.
  timed = Move { part, method: :experiment, gadget: :stopwatch }
  if not is_used(shop, :stopwatch) and shop.weeks_for(timed) <= shop.weeks_left() { return true }

  for rival in Rival.all {
    if shop.refusal(Move { part, method: :mail(rival) }) is not none { continue }
    for gadget in [Gadget.fax, :envelope] {
      if not is_used(shop, gadget) and shop.would_solve(rival, part, gadget, wait: 1) {
        return true
      }
    }
  }

  shop.building(part)?.move.method == :adapt
    and part.parent() is some(parent)
    and might_mend_later(shop, parent)
}
