import test_tabs { css }
import ../driver { open_workshop }
import ../rules/inventions { Invention }

with test_tabs

table titles(invention: Invention) -> Str {
  :breakfast => "The Breakfast Engine, Cockerel clock, Egg crane, Toasting coil, Fireless kettle, Marmalade pump"
  :bicycle   => "The Cloud Bicycle, Lifting gas, Wing varnish, Sky gearbox, Propeller, Storm dynamo, Fog lamp"
  :whale     => "The Omnibus Whale, Ribbed hull, Tail drive, Steering fin, Brass gill, Ballast spout, Eel battery, Angler light"
}

// The other page tests find machines and parts by whatever titles inventions.stet gives them.
test "each machine has its title, and a tab for each of its parts" {
  invention = Invention.all[each(0..Invention.all.size)]
  expect open_workshop(invention).texts(css("h1, [role=tab] b")).join(", ") == titles(invention)
}
