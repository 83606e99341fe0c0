// What the bench says about a part, above its choices.
import ../rules/game { before_next_visitor }
import ../rules/inventions { Part }
import ../rules/moves { Move }
import ../rules/plaque { Line, credit_for }
import ../rules/prospects { can_mend_later }
import ../rules/workshop { Workshop }
import ./inscriptions { inscription }
import ./leads { leads }

pub fn situation(shop: Workshop, part: Part, inventor: Str) -> Text {
  credit = credit_for(shop, part)
  match credit {
    :unbuilt => leads(shop, part)
    :paradox => advice_on_loop(shop, part)
    :origin(_) => inscription(shop, Line { part, credit }, inventor)
  }
}

// An adapted part can also be mended through one that it grew from.
fn advice_on_loop(shop: Workshop, part: Part) -> Text {
  places = shop.allowed_moves().filter(move => mends(shop, move, part)).map(move => move.part)
  if places.has(part) {
    return "It works, but nobody invented it. Give it an origin."
  }

  if places.first() is some(ancestor) {
    return "It works, but nobody invented it. Give the {ancestor.noun()} an origin."
  }

  if can_mend_later(shop, part) {
    return "Nobody invented it, and only Undo or a later visitor’s gadget can help now."
  }

  "Nobody invented it, and only Undo can help now."
}

fn mends(shop: Workshop, move: Move, part: Part) -> Bool {
  credit_for(before_next_visitor(shop, move), part) != :paradox
}
