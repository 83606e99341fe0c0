import ./helpers { game_after, workshop_after }

test "the first visitor comes from the player's own golden age, with the hardest secret" {
  expect visitor_to(game_after(:breakfast, []))
    == Visitor { number: 0, era: :golden, echoes: 0, idols: [], quote: none, hint: :coil }
}

test "a loop sends a visitor with an echo, who quotes it" {
  visitor = visitor_to(game_after(:breakfast, [(:borrow, :coil)]))
  expect visitor.era == :tuesday and visitor.echoes == 1 and visitor.hint == :kettle
  expect visitor.quote == Line { part: :coil, credit: :paradox }
}

test "whoever has the most lines on the plaque founds the future" {
  expect implied_era(game_after(:breakfast, [(:discover, :coil)])) == :golden
  expect implied_era(game_after(:breakfast, [(:borrow, :coil), (:mail(:voss), :coil)])) == :empire
  expect implied_era(game_after(:bicycle, [(:borrow, :gas), (:mail(:lacroix), :gas)])) == :republic

  visitor = visitor_to(game_after(:breakfast, [
    (:borrow, :coil), (:mail(:voss), :coil), (:discover, :clock), (:adapt, :crane),
  ]))
  expect visitor.era == :golden and visitor.idols == [:rival(:voss), :player]
}

test "a tie goes against the player" {
  expect implied_era(game_after(:breakfast, [(:discover, :clock), (:borrow, :coil)])) == :tuesday
  expect implied_era(workshop_after(:breakfast, [
    (:discover, :clock), (:borrow, :pump), (:credit(:hattie), :pump),
  ])) == :guild
  expect implied_era(workshop_after(:whale, [
    (:discover, :gill), (:borrow, :tail), (:credit(:wilf), :tail),
  ])) == :siesta
}

test "a machine that can't be finished is a footnote, but not while it just can" {
  expect implied_era(game_after(:breakfast, [(:discover, :coil), (:discover, :pump)])) == :golden
  expect implied_era(game_after(:breakfast, [(:discover, :coil), (:discover, :kettle)]))
    == :footnote
}

test "the future decides which secret is spilled" {
  expect visitor_to(game_after(:bicycle, [(:borrow, :gas), (:experiment, :gas)])).hint == :gearbox
  expect visitor_to(game_after(:bicycle, [(:borrow, :gas), (:mail(:lacroix), :gas)])).hint
    == :varnish
}
