// What the bench says about a part, above its choices.
import ../rules/inventions { Part }
import ../rules/moves { Move }
import ../rules/plaque { Line, credit_for }
import ../rules/workshop { Workshop }
import ./inscriptions { inscription }
import ./leads { leads }

pub fn situation(shop: Workshop, part: Part, inventor: Str) -> Text {
  credit = credit_for(shop, part)
  match credit {
    :unbuilt => leads(shop, part)
    :paradox => advice_on_loop(shop, part)
    :origin(_) => inscription(shop, Line { part, credit }, inventor)
  }
}

// An adapted part can also be mended through one that it grew from.
fn advice_on_loop(shop: Workshop, part: Part) -> Text {
  places = shop.allowed_moves().filter(move => mends(shop, move, part)).map(move => move.part)
  if places.has(part) {
    return "It works, but nobody invented it. Give it an origin."
  }

  ancestor = places.first() else return "Nobody invented it, and only Undo can help now."
  "It works, but nobody invented it. Give the {ancestor.noun()} an origin."
}

fn mends(shop: Workshop, move: Move, part: Part) -> Bool {
  var after = copy shop
  after.make(move) catch _ { panic("the move is allowed") }
  credit_for(after, part) != :paradox
}
