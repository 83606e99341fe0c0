const mine = held_by(:player, :coil)
const visitors = Idea { part: :coil, holder: :visitor }
const museums = Idea { part: :coil, holder: :museum }
const by_voss = Discovery { person: :rival(:voss), part: :coil, week: 9 }

fn links_along(chain: [Idea]) -> List<Link> {
  List.filled_by(chain.size - 1, i => Link { idea: chain[i], source: chain[i + 1] })
}

test "an idea with no sources and no discovery is paradoxical" {
  expect Lineage {}.is_paradoxical(mine)
}

test "a discovery that no chain reaches doesn't mend a loop" {
  links = links_along([mine, visitors, museums, mine]) + links_along([by_voss.idea(), mine])
  expect Lineage { links, discoveries: [by_voss] }.is_paradoxical(mine)
}

test "one chain to a discovery is enough, though another goes round" {
  chain = [mine, visitors, museums, by_voss.idea()]
  lineage = Lineage {
    links: links_along([museums, mine]) + links_along(chain),
    discoveries: [by_voss],
  }

  expect lineage.origin(mine) == Origin { chain, discovery: by_voss }
}

test "a chain ends at the first discovery on it" {
  by_me = Discovery { person: :player, part: :coil, week: 12 }
  lineage = Lineage {
    links: links_along([visitors, mine, by_voss.idea()]),
    discoveries: [by_voss, by_me],
  }

  expect lineage.origin(visitors)?.discovery == by_me
}
