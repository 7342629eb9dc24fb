import ../testing/builders { actor, hold }

test "a move has the collisions that are under way at its very start or end, and none just outside" {
  (start, end, is_named) = each<(Tick, Tick?, Bool)>(
    (0, 200, false),
    (0, 201, true),
    (0, none, true),
    (400, 401, true),
    (401, none, false),
  )
  contact = Contact {
    pair: Pair { actor: 1, other: :actor(2) },
    spell: Spell { start, end },
    is_meant: false,
  }

  expect [0, 1, 2].map(it => contact.spoils(it, hold(2, 4, :stage))) == [false, is_named, is_named]
}
