import ./helpers { adapt, borrow, credit, discover, experiment, mail, workshop_after }
import ./inventions { Invention }
import ./model { Model }
import ./moves { Step }

test "an adapted part is credited to whoever discovered what it grew from" {
  shop =
    workshop_after(:bicycle, [borrow(:gas), adapt(:varnish), mail(:lacroix, :gas), borrow(:lamp)])
  by_lacroix = Credit.origin(Discovery { person: :rival(:lacroix), part: :gas, week: 17 })
  expect Plaque(shop).lines.map(line => line.credit)
    == [by_lacroix, by_lacroix, :unbuilt, :unbuilt, :unbuilt, :paradox]
}

test "an adapted part that was experimented on keeps its own discovery" {
  shop = workshop_after(:breakfast, [
    borrow(:clock), adapt(:crane), experiment(:crane), experiment(:clock),
  ])
  expect credit_for(shop, :crane) == :origin(Discovery { person: :player, part: :crane, week: 5 })
  expect credit_for(shop, :clock) == :origin(Discovery { person: :player, part: :clock, week: 7 })
}

fn medals_after(steps: [Step]) -> Medals { medals(workshop_after(:breakfast, steps)) }

test "medals are earned in order" {
  but_pump: List<Step> = [
    borrow(:coil), mail(:voss, :coil), borrow(:kettle), mail(:lacroix, :kettle), discover(:clock),
    adapt(:crane),
  ]
  expect medals_after(but_pump) == 0
  expect medals_after(but_pump + [borrow(:pump)]) == 1
  expect medals_after(but_pump + [borrow(:pump), credit(:hattie, :pump)]) == 2
  expect medals_after(but_pump + [borrow(:pump), experiment(:pump)]) == 3
}

// Every hint is heard at the start, which allows orders of moves that visitors wouldn't.
test "the plaque agrees with a plain model throughout any game" (
  invention: Invention,
  picks: [u8; 20],
) {
  var shop = workshop_after(invention, []), model = Model { invention, heard: invention.parts() }
  for pick in picks {
    allowed = shop.allowed_moves()
    if allowed.is_empty() { break }
    move = allowed[Int(pick) % allowed.size]
    shop.make(move)
    model.play(move)
    expect Plaque(shop).lines == model.lines()
  }
}
