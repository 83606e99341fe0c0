import ./helpers { adapt, borrow, credit, discover, experiment, game_after, mail, workshop_after }
import ./moves { Step }

test "the first visitor comes from the player's own golden age, with the hardest secret" {
  expect visitor_to(game_after(:breakfast, [])) == Visitor {
    number: 0,
    era: :golden,
    echoes: 0,
    idols: [],
    quote: none,
    hint: :coil,
    loan: :biography,
  }
}

test "a loop sends a visitor with an echo, who quotes it" {
  visitor = visitor_to(game_after(:breakfast, [borrow(:coil)]))
  expect visitor.era == :tuesday and visitor.echoes == 1 and visitor.hint == :kettle
  expect visitor.quote == Line { part: :coil, credit: :paradox }
}

test "whoever has the most lines on the plaque founds the future" {
  expect implied_era(game_after(:breakfast, [discover(:coil)])) == :golden
  expect implied_era(game_after(:breakfast, [borrow(:coil), mail(:voss, :coil)])) == :empire
  expect implied_era(game_after(:bicycle, [borrow(:gas), mail(:lacroix, :gas)])) == :republic

  visitor = visitor_to(game_after(:breakfast, [
    borrow(:coil), mail(:voss, :coil), discover(:clock), adapt(:crane),
  ]))
  expect visitor.era == :golden and visitor.idols == [:rival(:voss), :player]
}

test "a tie goes against the player" {
  expect implied_era(game_after(:breakfast, [discover(:clock), borrow(:coil)])) == :tuesday
  expect implied_era(workshop_after(:breakfast, [
    discover(:clock), borrow(:pump), credit(:hattie, :pump),
  ])) == :guild
  expect implied_era(workshop_after(:whale, [discover(:gill), borrow(:tail), credit(:wilf, :tail)]))
    == :siesta
}

test "a machine that can't be finished is a footnote, but not while it just can" {
  expect implied_era(game_after(:breakfast, [discover(:coil), discover(:pump)])) == :golden
  expect implied_era(game_after(:breakfast, [discover(:coil), discover(:kettle)])) == :footnote
}

test "the future decides which secret is spilled" {
  expect visitor_to(game_after(:bicycle, [borrow(:gas), experiment(:gas)])).hint == :gearbox
  expect visitor_to(game_after(:bicycle, [borrow(:gas), mail(:lacroix, :gas)])).hint == :varnish
}

fn bicycle_ending(steps: [Step]) -> Era {
  var shop = game_after(:bicycle, steps)
  shop.unveil()
  implied_era(shop)
}

test "each rival and assistant has an ending that can be reached" {
  expect bicycle_ending([
    borrow(:gas), borrow(:dynamo), mail(:voss, :dynamo), adapt(:lamp), discover(:varnish),
    borrow(:gearbox), credit(:hattie, :gearbox), discover(:propeller),
  ]) == :empire
  expect bicycle_ending([
    borrow(:gas), mail(:lacroix, :gas), adapt(:varnish), discover(:dynamo), adapt(:lamp),
    borrow(:gearbox), credit(:hattie, :gearbox), borrow(:propeller),
  ]) == :republic
  expect bicycle_ending([
    borrow(:gas), mail(:lacroix, :gas), discover(:varnish), borrow(:gearbox),
    credit(:hattie, :gearbox), adapt(:propeller), borrow(:dynamo), discover(:lamp),
  ]) == :guild
  expect bicycle_ending([
    discover(:lamp), borrow(:dynamo), mail(:voss, :dynamo), discover(:propeller), borrow(:gearbox),
    credit(:hattie, :gearbox), borrow(:gas), credit(:wilf, :gas), adapt(:varnish),
  ]) == :siesta
}

test "a visitor stays through each wait, until one leaves too few weeks to finish the machine" {
  var shop = game_after(:breakfast, [borrow(:coil)])
  guest = visitor_to(shop)
  expect guest.era == :tuesday and guest.loan == :stopwatch and guest.hint == :kettle

  // Four parts are missing, so week 11 is the last that can be spared.
  for week in 2..=15 {
    shop.wait()
    expect visitor_to(shop)
      == if week <= 11 { guest } else { Visitor { ..guest, era: :footnote, loan: none } }
  }
}
