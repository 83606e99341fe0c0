// What the bench says about a part, above its choices.
import ../rules/inventions { Part }
import ../rules/plaque { Line, credit_for }
import ../rules/workshop { Workshop }
import ./inscriptions { inscription }
import ./leads { leads }
import ./offers { offers_for }

pub fn situation(shop: Workshop, part: Part, inventor: Str) -> Text {
  credit = credit_for(shop, part)
  match credit {
    :unbuilt => leads(shop, part)
    :paradox if offers_for(shop, part).all(offer => offer.outlook == :blocked) =>
      "Nobody invented it, and only Undo can help now."
    :paradox => "It works, but nobody invented it. Give it an origin."
    :origin(_) => inscription(shop, Line { part, credit }, inventor)
  }
}
