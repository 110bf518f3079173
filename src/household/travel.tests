import ../fixtures { day, family, join, pass, remedy_in, usual_policy, visit }

test "three devices on one date spend one day, and an idle date spends none" {
  var plan = family()
  plan.issue_pass("ann", pass(0, 9))
  devices: List<DeviceId> = ["phone", "tv", "laptop"]
  for device in devices {
    expect plan.watch(visit(0, "ann", device, "inn"))
      == :allow(Allowed { basis: :travel_day, travel_days_left: 29 })
  }

  expect plan.watch(visit(9, "ann", "tv", "inn")) is :allow(Allowed { travel_days_left: 28, .. })
  expect plan.travel_days_left("kit", 2027) == 30
}

test "a pass covers only its own member and dates" {
  var plan = family()
  plan.issue_pass("ann", pass(1, 2))
  expect remedy_in(plan.watch(visit(each(0, 3), "ann", "tv", "inn"))) == :get_travel_pass
  expect remedy_in(plan.watch(visit(1, "kit", "tv", "inn"))) == :get_travel_pass
}

test "under a pass, home and a tied device are still free" {
  var plan = family()
  plan.issue_pass("ann", pass(0, 9))
  expect plan.watch(visit(0, "ann", "phone", "elm")) is :allow(_)
  expect plan.watch(visit(1, "ann", "phone", "inn"))
    == :allow(Allowed { basis: :tied_device, travel_days_left: 30 })
}

test "the last travel day covers its whole date, and the new year brings more" {
  var plan = family(Policy { ..usual_policy, travel_days_per_year: 1 })
  plan.issue_pass("ann", pass(363, 365))
  expect plan.watch(visit(363, "ann", "phone", "inn")) is :allow(_)
  expect plan.watch(visit(363, "ann", "tv", "inn")) is :allow(_)
  expect plan.watch(visit(364, "ann", "tv", "inn"))
    == :verify(Warned { reason: :no_travel_days, remedy: :declare_move, grace_days_left: 7 })
  expect plan.watch(visit(365, "ann", "tv", "inn")) is :allow(_)
}

test "a member who heeded a warning is warned again when the pass ends" {
  var plan = family()
  expect plan.watch(visit(0, "ann", "tv", "inn")) is :verify(_)
  plan.issue_pass("ann", pass(0, 13))
  expect plan.watch(visit(0, "ann", "tv", "inn")) is :allow(_)
  expect plan.watch(visit(14, "ann", "tv", "inn")) is :verify(Warned { grace_days_left: 7, .. })

  // A late repeat of the earlier attempt doesn't lift the new warning.
  expect plan.watch(visit(0, "ann", "tv", "inn")) is :allow(_)
  expect plan.watch(visit(22, "ann", "tv", "inn")) is :refuse(_)
}

test "a removed member can't use a pass, and rejoining doesn't refill their days" {
  var plan = family()
  plan.issue_pass("kit", pass(0, 9))
  expect plan.watch(visit(0, "kit", "tv", "inn")) is :allow(_)
  plan.remove_member("kit")
  expect plan.watch(visit(1, "kit", "tv", "inn")) is :verify(_)
  join(edit plan, "kit", :child)
  expect plan.travel_days_left("kit", 2027) == 29
}

test "a pass needs a member, and a length that the policy allows" {
  var plan = family()
  plan.issue_pass("ann", pass(0, 0))
  expect plan.issue_pass("ann", pass(0, 14)) fails :pass_too_long
  expect plan.issue_pass("ann", pass(1, 0)) fails :pass_ends_before_it_starts
  expect plan.issue_pass("zed", pass(0, 1)) fails :not_a_member
}
