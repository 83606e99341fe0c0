// A game is only a list of moves. Everything else comes from playing them in order.
import ./future { next_hint }
import ./inventions { Invention }
import ./moves { Move }
import ./workshop { Workshop }

// Stops at a move that isn't allowed, which only a damaged save can hold.
pub fn replay(invention: Invention, moves: [Move]) -> Workshop {
  var shop = Workshop(invention)
  admit_visitor(edit shop)
  for move in moves {
    shop.make(move) catch _ { break }
    admit_visitor(edit shop)
  }

  shop
}

fn admit_visitor(edit shop: Workshop) {
  if next_hint(shop) is some(part) { shop.overhear(part) }
}
