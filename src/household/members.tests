import ../fixtures { day, family, join, remedy_in, usual_policy, visit }

test "an invitation lets someone watch once it's accepted" {
  var plan = family()
  attempt = visit(0, "ben", "phone", "elm")
  expect remedy_in(plan.watch(attempt)) == :ask_for_invitation
  expect plan.accept_invitation("ben", day(0)) fails :no_invitation
  plan.invite("ben", :adult, day(0))
  expect remedy_in(plan.watch(attempt)) == :accept_invitation
  plan.accept_invitation("ben", day(0))
  expect plan.watch(attempt) is :allow(_)
  expect plan.invite("ben", :child, day(0)) fails :already_a_member
}

test "an invitation expires, and can be withdrawn" {
  var plan = family()
  plan.invite("ben", :adult, day(0))
  plan.invite("cy", :adult, day(0))
  plan.accept_invitation("ben", day(14))
  expect plan.accept_invitation("cy", day(15)) fails :invitation_expired
  expect remedy_in(plan.watch(visit(15, "cy", "phone", "elm"))) == :ask_for_invitation
  plan.invite("cy", :adult, day(15))
  plan.remove_member("cy")
  expect plan.accept_invitation("cy", day(15)) fails :no_invitation
}

test "an old invitation that arrives late doesn't replace a newer one" {
  var plan = family()
  plan.invite("ben", :child, day(20))
  expect plan.invite("ben", :adult, day(0)) fails :has_newer_invitation
  plan.accept_invitation("ben", day(20))
  expect plan.members["ben"].role == :child
}

test "the last place goes to whoever accepts first" {
  var plan = family()
  plan.invite("di", :adult, day(0))
  join(edit plan, "ben", :adult)
  join(edit plan, "cy", :adult)
  expect plan.accept_invitation("di", day(0)) fails :household_full
  expect plan.invite("ed", :adult, day(0)) fails :household_full
  expect remedy_in(plan.watch(visit(0, "di", "phone", "elm"))) == :get_own_plan
  plan.remove_member("cy")
  plan.accept_invitation("di", day(0))
}

test "a removed member gets a new warning and a whole grace period" {
  var plan = family()
  expect plan.watch(visit(0, "ben", "tv", "elm")) is :verify(_)
  join(edit plan, "ben", :adult)
  plan.remove_member("ben")
  expect plan.watch(visit(50, "ben", "tv", "elm")) is :verify(Warned { grace_days_left: 7, .. })

  // Neither the family's use of that TV nor a withdrawn invitation restarts it.
  expect plan.check_in(visit(57, "ann", "tv", "elm"))
  plan.invite("ben", :adult, day(57))
  plan.remove_member("ben")
  expect plan.watch(visit(58, "ben", "tv", "elm")) is :refuse(_)
}

test "neither the owner nor a stranger can be removed" {
  var plan = family()
  expect plan.remove_member("ann") fails :owner_cannot_leave
  expect plan.remove_member("zed") fails :not_a_member
}

test "someone who would join away from home is told the second step too" {
  var plan = family()
  expect plan.watch(visit(0, "ben", "tv", "elm")) is :verify(Warned { then: none, .. })
  expect plan.watch(visit(0, "ben", "tv", "oak")) is :verify(warned)
    and warned.remedy == :ask_for_invitation
    and warned.then == :get_travel_pass
}

test "with no travel days, the second step suits the role in the invitation" {
  var plan = family(Policy { ..usual_policy, travel_days_per_year: 0 })
  expect plan.check_in(visit(0, "ann", "phone", "elm"))
  plan.invite("ben", :child, day(31))
  plan.invite("cy", :adult, day(31))
  expect plan.watch(visit(31, "ben", "tv", "oak"))
    is :verify(Warned { then: some(:request_second_home), .. })
  expect plan.watch(visit(31, "cy", "tv", "fir"))
    is :verify(Warned { then: some(:declare_move), .. })
  expect plan.watch(visit(31, "zed", "tv", "fir"))
    is :verify(Warned { then: some(:check_in_at_home), .. })
}

test "rejoining doesn't bring back a warning from an earlier membership" {
  var plan = family()
  expect plan.watch(visit(0, "kit", "tv", "inn")) is :verify(_)
  plan.remove_member("kit")

  attempt = visit(10, "kit", "tv", "inn")
  expect plan.watch(attempt) is :verify(Warned { grace_days_left: 7, .. })
  plan.invite("kit", :child, day(10))
  plan.accept_invitation("kit", day(10))
  expect plan.watch(attempt) is :verify(Warned { grace_days_left: 7, .. })
}
