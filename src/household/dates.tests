import json
import ../fixtures { day, family, pass, visit }

test "the latest date follows each watch, check-in and accepted change, and nothing else" {
  var plan = family()
  _ = plan.watch(visit(1, "ann", "tv", "inn"))
  expect plan.latest_date == day(1)
  plan.record_verification(Verification { date: day(2), member: "ann", device: "tv" })
  expect plan.latest_date == day(2)
  expect not plan.check_in(visit(3, "zed", "tv", "inn"))
  expect plan.latest_date == day(3)
  plan.invite("ben", :adult, day(4))
  expect plan.latest_date == day(4)
  plan.accept_invitation("ben", day(5))
  expect plan.latest_date == day(5)
  plan.declare_move("fir", day(6))
  expect plan.latest_date == day(6)

  plan.issue_pass("ann", pass(100, 101))
  expect plan.declare_move("ash", day(7)) fails :moved_too_recently
  _ = plan.watch(visit(0, "ann", "tv", "fir"))
  expect plan.latest_date == day(6)
}

test "a late event doesn't backdate its warning in a household that was saved with no latest date" {
  var plan = family()
  expect plan.watch(visit(59, "ann", "phone", "elm")) is :allow(_)
  plan = json.decode_saved<Household>(json.encode(plan).replace(`,"latest_date":"2027-03-01"`, ""))
  expect plan.latest_date is none

  expect plan.watch(visit(20, "ann", "tv", "inn")) is :verify(Warned { grace_days_left: 7, .. })
  expect plan.watch(visit(59, "ann", "tv", "inn")) is :verify(Warned { grace_days_left: 7, .. })
  expect plan.watch(visit(67, "ann", "tv", "inn")) is :refuse(_)
}
