import ../rules/helpers { borrow, discover, game_after, workshop_after }

fn listed(shop: Workshop, part: Part) -> List<Text> {
  offers_for(shop, part).map(offer => "{offer.label}: {offer.forecast}")
}

test "an unbuilt part says what stands in the way of each shortcut" {
  expect listed(game_after(:breakfast, []), :crane) == [
    "Use the hint: No visitor has let this one slip yet.",
    "Use the hint, with the biography: Saves 3 weeks, but nobody will have invented it.",
    "Adapt the cockerel clock: Build the cockerel clock first.",
    "Work it out honestly: The credit is yours.",
  ]
}

test "each repair says whether it will work, and why" {
  expect listed(workshop_after(:breakfast, [discover(:clock), borrow(:kettle)]), :kettle) == [
    "Experiment: The credit is yours.",
    "Experiment, with the stopwatch: The credit is yours.",
    "Credit Hattie: It isn’t in Hattie’s notebook. The loop only grows.",
    "Credit Wilf: You built it before Wilf’s note. The loop only grows.",
    "Mail Voss a clue: Voss knows no chemistry. The loop only grows.",
    "Mail Lacroix a clue: Lacroix would need until week 16. The loop only grows.",
  ]
}

test "a settled part has no offers" {
  expect listed(game_after(:breakfast, [discover(:coil)]), :coil) == []
}

test "only a move that leaves too few weeks to finish is flagged" {
  shop = game_after(:breakfast, [discover(:coil)])
  expect offers_for(shop, :kettle).map(offer => offer.dooms_machine) == [false, true]
  expect offers_for(shop, :pump).map(offer => offer.dooms_machine) == [false, false, false]
}
