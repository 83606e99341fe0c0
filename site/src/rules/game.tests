import ./future { visitor_to }
import ./helpers { game_after }
import ./plaque { credit_for, medals }

test "no machine can be finished without a hint, even by adapting" (invention: Invention) {
  quickest = invention.parts()
    .map(part => Move { part, method: if part.parent() is none { :discover } else { :adapt } })
  expect quickest.sum(move => move.weeks()) > invention.deadline
}

test "the Breakfast Engine can earn every medal" {
  shop = game_after(:breakfast, [
    (:borrow, :coil), (:mail(:voss), :coil), (:discover, :clock), (:adapt, :crane),
    (:borrow, :kettle), (:credit(:wilf), :kettle), (:discover, :pump),
  ])
  expect medals(shop) == 3
}

test "the Cloud Bicycle can earn every medal" {
  shop = game_after(:bicycle, [
    (:borrow, :gas), (:mail(:lacroix), :gas), (:borrow, :dynamo), (:mail(:voss), :dynamo),
    (:borrow, :varnish), (:experiment, :varnish), (:borrow, :gearbox), (:experiment, :gearbox),
    (:adapt, :propeller), (:discover, :lamp),
  ])
  expect medals(shop) == 3
}

test "the Omnibus Whale can earn every medal" {
  shop = game_after(:whale, [
    (:discover, :fin), (:borrow, :gill), (:mail(:lacroix), :gill), (:borrow, :spout),
    (:experiment, :spout), (:borrow, :tail), (:credit(:wilf), :tail), (:borrow, :battery),
    (:experiment, :battery), (:borrow, :hull), (:credit(:hattie), :hull), (:adapt, :lure),
  ])
  expect medals(shop) == 3
}

test "a replay stops at a move that isn't allowed" {
  moves = [
    Move { part: :clock, method: :discover },
    Move { part: :hull, method: :borrow },
    Move { part: :crane, method: :adapt },
  ]
  expect replay(:breakfast, moves).week == 4
}

test "in any game, there's always a hint to use, and using one leaves a loop" (
  invention: Invention,
  picks: [u8; 16],
) {
  var shop = replay(invention, [])
  for pick in picks {
    allowed = shop.allowed_moves()
    if allowed.is_empty() { break }
    expect shop.unbuilt().is_empty() or allowed.any(move => move.method == :borrow)

    move = allowed[Int(pick) % allowed.size]
    shop.make(move)
    admit_visitor(edit shop)
    if move.method == :borrow { expect credit_for(shop, move.part) == :paradox }
    if visitor_to(shop).hint is some(part) { expect not shop.is_built(part) }
  }
}
