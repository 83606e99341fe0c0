import ../rules/game { replay }
import ../rules/helpers { adapt, borrow, credit, discover, mail, workshop_after }
import ../rules/inventions { Invention }
import ../rules/model { random_turns }
import ../rules/plaque { Plaque }

fn engraved(shop: Workshop) -> List<Text> {
  Plaque(shop).lines.map(line => inscription(shop, line, "Ada"))
}

test "a loop is admitted, with everyone who is caught in it" {
  shop = workshop_after(:breakfast, [
    borrow(:clock), credit(:wilf, :clock), mail(:voss, :clock), adapt(:crane), borrow(:coil),
  ])
  expect engraved(shop)[..4] == [
    "Invented by nobody. Ada had it from a visitor, who read it on this plaque, which had it from Wilf Pocket and Baron Voss, who had it from Ada.",
    "Invented by nobody. Adapted from the cockerel clock, which nobody invented either.",
    "Invented by nobody. Ada had it from a visitor, who read it on this plaque, which had it from Ada.",
    "Not built.",
  ]
}

test "credit passes down through two adaptations" {
  lines = engraved(workshop_after(:whale, [discover(:hull), adapt(:tail), adapt(:fin)]))
  expect lines[0] == "Discovered by Ada in week 12."
  expect lines[2]
    == "Adapted, by way of the tail drive, from the ribbed hull, which Ada discovered in week 12."
}

test "every move changes the words on the plaque" (invention: Invention, picks: [u8; 12]) {
  var shop = workshop_after(invention, [])
  for pick in picks {
    allowed = shop.allowed_moves()
    if allowed.is_empty() { break }
    before = engraved(shop)
    shop.make(allowed[Int(pick) % allowed.size])
    expect engraved(shop) != before
  }
}

fn parts_named_in(words: Str) -> List<Part> {
  Part.all
    .filter(part => words.contains(part.noun()))
    .sorted_by(part => words.cut_text(part.noun()).0.size)
}

test "a line leads back to its discovery through adaptations that the player really made" {
  set_time_limit(120s)
  var longest = 0
  for invention in Invention.all {
    for seed in 0..1000 {
      for turn in random_turns(invention, seed) {
        for at, words in engraved(replay(invention, turn.steps)) {
          var part = invention.parts()[at]
          sources = parts_named_in(words)
          for source in sources {
            expect turn.did(:adapt, part) and part.parent() == source
            part = source
          }

          if turn.lines()[at].credit is :origin(found) { expect found.part == part }
          longest = max(longest, sources.size)
        }
      }
    }
  }

  expect longest == 2
}
