import ../rules/helpers { adapt, borrow, discover, game_after, mail, waits, workshop_after }

fn listed(shop: Workshop, part: Part) -> List<Text> {
  offers_for(shop, part).map(offer => "{offer.label}: {offer.forecast}")
}

test "an unbuilt part says what stands in the way of each shortcut" {
  expect listed(game_after(:breakfast, []), :crane) == [
    "Use the hint: No visitor has let this one slip yet.",
    "Use the hint, with the biography: Saves 3 weeks, but nobody will have invented it.",
    "Adapt the cockerel clock: Build the cockerel clock first.",
    "Work it out honestly: The credit is yours.",
  ]
}

test "each repair says whether it will work, and why" {
  expect listed(workshop_after(:breakfast, [discover(:clock), borrow(:kettle)]), :kettle) == [
    "Experiment: The credit is yours.",
    "Experiment, with the stopwatch: The credit is yours.",
    "Credit Hattie: It isn’t in Hattie’s notebook. The loop only grows.",
    "Credit Wilf: You built it before Wilf’s note. The loop only grows.",
    "Mail Voss a clue: Voss knows no chemistry. The loop only grows.",
    "Mail Lacroix a clue: Lacroix would need until week 16. The loop only grows.",
  ]
}

test "a move that's refused isn't listed again with the gadget, unless it only lacks weeks" {
  // The coil's hint is known, so the biography has nothing to add.
  expect listed(game_after(:breakfast, []), :coil).size == 2

  faxing = game_after(:bicycle, [
    borrow(:gas), mail(:voss, :gas), borrow(:dynamo), mail(:voss, :dynamo), adapt(:lamp),
  ])
  expect on_loan(faxing) == :fax
  expect listed(faxing, :gas)[3..] == [
    "Mail Voss a clue: You’ve already mailed this clue.",
    "Mail Lacroix a clue: You’ve already mailed this clue.",
  ]

  late = game_after(:whale, [borrow(:hull)] + waits(15))
  expect listed(late, :hull)[..2] == [
    "Experiment: There aren’t enough weeks left.",
    "Experiment, with the stopwatch: There aren’t enough weeks left.",
  ]
}

test "a settled part has no offers" {
  expect listed(game_after(:breakfast, [discover(:coil)]), :coil) == []
}

test "only a move that leaves too few weeks to finish is flagged" {
  shop = game_after(:breakfast, [discover(:coil)])
  expect offers_for(shop, :kettle).map(offer => offer.dooms_machine) == [false, true]
  expect offers_for(shop, :pump).map(offer => offer.dooms_machine) == [false, false, false]
}
