import ./helpers { workshop_after }
import ./inventions { Invention }
import ./model { Model }
import ./moves { Move }

test "an adapted part is credited to whoever discovered what it grew from" {
  shop = workshop_after(:bicycle, [
    (:borrow, :gas), (:adapt, :varnish), (:mail(:lacroix), :gas), (:borrow, :lamp),
  ])
  by_lacroix = Credit.origin(Discovery { person: :rival(:lacroix), part: :gas, week: 17 })
  expect Plaque(shop).lines.map(line => line.credit)
    == [by_lacroix, by_lacroix, :unbuilt, :unbuilt, :unbuilt, :paradox]
}

test "an adapted part that was experimented on keeps its own discovery" {
  shop = workshop_after(:breakfast, [
    (:borrow, :clock), (:adapt, :crane), (:experiment, :crane), (:experiment, :clock),
  ])
  expect credit_for(shop, :crane) == :origin(Discovery { person: :player, part: :crane, week: 5 })
  expect credit_for(shop, :clock) == :origin(Discovery { person: :player, part: :clock, week: 7 })
}

test "medals are earned in order" {
  var shop = workshop_after(:breakfast, [
    (:borrow, :coil), (:mail(:voss), :coil), (:borrow, :kettle), (:mail(:lacroix), :kettle),
    (:discover, :clock), (:adapt, :crane),
  ])
  expect medals(shop) == 0
  shop.make(Move { part: :pump, method: :borrow })
  expect medals(shop) == 1

  var generous = copy shop
  generous.make(Move { part: :pump, method: :credit(:hattie) })
  expect medals(generous) == 2
  shop.make(Move { part: :pump, method: :experiment })
  expect medals(shop) == 3
}

// Every hint is heard at the start, which allows orders of moves that visitors wouldn't.
test "the plaque agrees with a plain model throughout any game" (
  invention: Invention,
  picks: [u8; 20],
) {
  var shop = workshop_after(invention, []), model = Model { invention, heard: invention.parts() }
  for pick in picks {
    allowed = shop.allowed_moves()
    if allowed.is_empty() { break }
    move = allowed[Int(pick) % allowed.size]
    shop.make(move)
    model.play(move)
    expect Plaque(shop).lines == model.lines()
  }
}
