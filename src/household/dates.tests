import ../fixtures { day, family, pass, visit }

test "the latest date follows each watch, check-in and accepted change, and nothing else" {
  var plan = family()
  _ = plan.watch(visit(1, "ann", "tv", "inn"))
  expect plan.latest_date == day(1)
  plan.record_verification(Verification { date: day(2), member: "ann", device: "tv" })
  expect plan.latest_date == day(2)
  expect not plan.check_in(visit(3, "zed", "tv", "inn"))
  expect plan.latest_date == day(3)
  plan.invite("ben", :adult, day(4))
  expect plan.latest_date == day(4)
  plan.accept_invitation("ben", day(5))
  expect plan.latest_date == day(5)
  plan.declare_move("fir", day(6))
  expect plan.latest_date == day(6)

  plan.issue_pass("ann", pass(100, 101))
  expect plan.declare_move("ash", day(7)) fails :moved_too_recently
  _ = plan.watch(visit(0, "ann", "tv", "fir"))
  expect plan.latest_date == day(6)
}

test "given today's date, each call that's dated later counts as today's" {
  var plan = family()
  ahead = day(9000)
  expect plan.check_in(Visit { ..visit(9000, "ann", "phone", "elm"), today: day(1) })
  expect plan.is_tied("phone", day(31)) and not plan.is_tied("phone", day(32))
  plan.invite("ben", :adult, ahead, today: day(2))
  expect plan.accept_invitation("ben", ahead, today: day(17)) fails :invitation_expired
  plan.accept_invitation("ben", ahead, today: day(16))
  plan.declare_move("fir", ahead, today: day(20))
  expect plan.declare_move("ash", ahead, today: day(109)) fails :moved_too_recently
  plan.declare_move("ash", ahead, today: day(110))
  expect plan.latest_date == day(110)
}

test "an earlier date stands, except in a watch or a verification" {
  var plan = family()
  expect plan.check_in(Visit { ..visit(5, "ann", "phone", "elm"), today: day(40) })
  expect plan.latest_date == day(5)

  late = Visit { ..visit(6, "ann", "phone", "inn"), today: day(40) }
  expect plan.watch(late) is :verify(_)
  expect plan.warned_on("ann", "phone") == day(40)

  passed = Verification { date: day(6), member: "ann", device: "phone", today: day(40) }
  plan.record_verification(passed)
  expect plan.watch(late) is :allow(_)
}

test "a date that's already recorded stays, even once today's is given" {
  var plan = family()
  expect plan.check_in(visit(9000, "ann", "phone", "elm"))
  expect plan.watch(Visit { ..visit(1, "ann", "tv", "inn"), today: day(1) }) is :verify(_)
  expect plan.warned_on("ann", "tv") == day(9000) and plan.is_tied("phone", day(9030))
}
