import ../fixtures { day, family, usual_policy, visit }

test "an untied device is warned, and refused only after the last day of grace" {
  var plan = family()
  expect plan.watch(visit(0, "ann", "phone", "elm")) is :allow(Allowed { basis: :home, .. })
  expect plan.watch(visit(30, "ann", "phone", "inn")) is :allow(Allowed { basis: :tied_device, .. })
  expect plan.watch(visit(31, "ann", "phone", "inn"))
    == :verify(Warned { reason: :away_from_home, remedy: :get_travel_pass, grace_days_left: 7 })
  expect plan.watch(visit(38, "ann", "phone", "inn")) is :verify(Warned { grace_days_left: 0, .. })
  expect plan.watch(visit(39, "ann", "phone", "inn"))
    == :refuse(Refused { reason: :away_from_home, remedy: :get_travel_pass, warned_on: day(31) })
}

test "silent check-ins don't start the grace period" {
  var plan = family()
  expect not plan.check_in(visit(0, "ann", "tv", "cabin"))
  expect plan.watch(visit(900, "ann", "tv", "cabin")) is :verify(Warned { grace_days_left: 7, .. })
}

test "with no days of grace, the warning still comes first" {
  var plan = family(Policy { ..usual_policy, grace_days: 0 })
  for _ in 0..2 {
    expect plan.watch(visit(0, "ann", "tv", "inn")) is :verify(_)
  }

  expect plan.watch(visit(1, "ann", "tv", "inn")) is :refuse(_)
}

test "coming home clears a warning, but a stale check-in doesn't" {
  var plan = family()
  expect plan.watch(visit(40, "ann", "phone", "inn")) is :verify(_)
  expect plan.check_in(visit(9, "ann", "phone", "elm"))
  expect plan.watch(visit(50, "ann", "phone", "inn")) is :refuse(_)
  expect plan.check_in(visit(51, "ann", "phone", "elm"))
  expect plan.watch(visit(90, "ann", "phone", "inn")) is :verify(Warned { grace_days_left: 7, .. })
}

test "a member is warned about each device, and a stranger only once" {
  var plan = family()
  expect plan.watch(visit(0, "ann", "phone", "inn")) is :verify(_)
  expect plan.watch(visit(0, "zed", "phone", "inn")) is :verify(_)
  expect plan.watch(visit(8, "ann", "tv", "inn")) is :verify(_)
  expect plan.watch(visit(8, "zed", "tv", "elm")) is :refuse(Refused { reason: :not_a_member, .. })
}

test "an attempt that's misdated far ahead doesn't end the grace period" {
  var plan = family()
  attempt = visit(0, "ann", "tv", "inn")
  expect plan.watch(attempt) is :verify(_)
  _ = plan.watch(Visit { ..attempt, date: Date { year: 9999, month: 12, day: 31 } })
  expect plan.watch(visit(1, "ann", "tv", "inn")) is :verify(Warned { grace_days_left: 6, .. })
}

test "a warning that a late event gives still has its whole grace period ahead" {
  var plan = family()
  expect plan.watch(visit(59, "ann", "phone", "elm")) is :allow(_)

  late = visit(each(-9000, 20, 58), each("ann", "kit", "zed"), "tv", "inn")
  for date in [late.date, late.date, day(58), day(59)] {
    expect plan.watch(Visit { ..late, date }) is :verify(Warned { grace_days_left: 7, .. })
  }

  expect plan.watch(Visit { ..late, date: day(66) }) is :verify(Warned { grace_days_left: 0, .. })
  expect plan.watch(Visit { ..late, date: day(67) }) is :refuse(refused)
    and refused.warned_on == day(59)
}

// Without `today`, the library has nothing to check a date against.
test "a date far ahead is believed, so it puts off new refusals but not those already due" {
  var plan = family()
  expect plan.watch(visit(0, "ann", "tv", "inn")) is :verify(_)
  expect plan.check_in(visit(9000, "kit", "tablet", "elm"))
  expect plan.watch(visit(1, "ann", "phone", "inn")) is :verify(_)
  expect plan.watch(visit(8, "ann", "tv", "inn")) is :refuse(_)
  expect plan.watch(visit(9007, "ann", "phone", "inn")) is :verify(_)
  expect plan.watch(visit(9008, "ann", "phone", "inn")) is :refuse(_)
}
