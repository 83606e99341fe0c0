import ../rules/helpers { game_after }

test "a rival's lead allows a week to borrow and a week to write" {
  expect leads(game_after(:breakfast, []), :coil)
    == "Given a clue, Voss could solve this by week 13."
}

test "a rival who is too busy is no lead" {
  shop = game_after(:bicycle, [(:borrow, :gas), (:mail(:lacroix), :gas)])
  expect leads(shop, :varnish) == "Lacroix couldn’t solve a clue to this in time."
}

test "a note becomes a lead in the week that it's written" {
  expect assistant_lead(game_after(:breakfast, [(:discover, :coil)]), :kettle)
    == "Wilf will scribble this down in week 8, unless you start on it sooner."
  expect assistant_lead(game_after(:breakfast, [(:discover, :clock), (:discover, :crane)]), :kettle)
    == "Wilf has scribbled something like this, and could be credited."
}

test "a lead promises nothing that there's no hint or no time for" {
  // Waiting even a week for the hint would take Voss past the Exhibition.
  expect leads(game_after(:whale, [(:discover, :hull)]), :lure)
    == "Voss couldn’t solve a clue to this in time."
  expect rival_lead(game_after(:breakfast, []), :kettle)
    == "It’s in Lacroix’s field, but a clue has to wait for a hint."

  last_week = game_after(:breakfast, [
    (:discover, :coil), (:borrow, :kettle), (:discover, :clock), (:adapt, :crane),
  ])
  expect leads(last_week, :pump)
    == "Hattie has scribbled something like this, but there’s no time left to give the credit."
}

test "an offshoot is mentioned until it's built" {
  expect leads(game_after(:breakfast, []), :clock) == "The egg crane can be adapted from it."
  expect leads(game_after(:breakfast, [(:discover, :crane)]), :clock)
    == "Nobody else will think of this one."
}
