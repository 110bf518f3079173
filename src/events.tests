import ./fixtures { family, visit }

test "a replay gives each event's outcome, and carries on past a rejection" {
  var plan = family()
  outcomes = replay(edit plan, [
    :watch(visit(0, "ann", "tv", "inn")),
    :remove_member(OneMember { member: "ann" }),
    :watch(visit(8, "ann", "tv", "inn")),
  ])
  expect outcomes is [:answered(:verify(_)), :rejected(:owner_cannot_leave), :answered(:refuse(_))]
}
