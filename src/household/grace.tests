import json
import ../fixtures { day, family, pass, usual_policy, visit }

test "days that were told of outlast a shorter grace period, and verifying works on them" {
  var plan = family()
  expect plan.watch(visit(0, "ann", "tv", "inn")) is :verify(Warned { grace_days_left: 7, .. })
  plan.set_grace_days(2)
  plan = json.decode_saved<Household>(json.encode(plan))
  expect plan.watch(visit(1, "ann", "tv", "inn")) is :verify(Warned { grace_days_left: 6, .. })
  expect plan.watch(visit(1, "ann", "phone", "inn")) is :verify(Warned { grace_days_left: 2, .. })
  expect plan.watch(visit(7, "ann", "tv", "inn")) is :verify(Warned { grace_days_left: 0, .. })
  plan.record_verification(Verification { date: day(7), member: "ann", device: "tv" })
  expect plan.watch(visit(7, "ann", "tv", "inn")) is :allow(_)
  expect plan.watch(visit(8, "ann", "tv", "inn")) is :refuse(_)
}

test "days that were told of outlast their warning, however it's cleared" {
  var plan = family()
  expect plan.watch(visit(0, "kit", "tv", "inn")) is :verify(_)
  match each(0..4) {
    0 => plan.remove_member("kit")
    1 => plan.reset_warnings()
    2 => {
      plan.issue_pass("kit", pass(1, 1))
      expect plan.watch(visit(1, "kit", "tv", "inn")) is :allow(_)
    }
    else => {
      expect plan.check_in(visit(1, "kit", "tv", "elm"))
      plan.release_device("tv")
    }
  }

  plan.set_grace_days(0)
  expect plan.watch(visit(2, "kit", "tv", "inn")) is :verify(Warned { grace_days_left: 5, .. })
  expect plan.watch(visit(7, "kit", "tv", "inn")) is :verify(Warned { grace_days_left: 0, .. })
  expect plan.watch(visit(8, "kit", "tv", "inn")) is :refuse(refused)
    and refused.warned_on == day(2)
}

test "a longer period can be taken back until it has been told of" {
  var plan = family()
  expect plan.watch(visit(0, "ann", "tv", "inn")) is :verify(_)
  expect plan.watch(visit(0, "ann", "phone", "inn")) is :verify(_)
  plan.set_grace_days(14)
  expect plan.watch(visit(9, "ann", "tv", "inn")) is :verify(Warned { grace_days_left: 5, .. })
  plan.set_grace_days(3)
  expect plan.watch(visit(9, "ann", "phone", "inn")) is :refuse(_)
  expect plan.watch(visit(14, "ann", "tv", "inn")) is :verify(Warned { grace_days_left: 0, .. })
  expect plan.watch(visit(15, "ann", "tv", "inn")) is :refuse(_)
}

test "a verification keeps grace through its date, as days that were told of do" {
  var plan = family()
  if each(false, true) { plan.remove_member("kit") }
  expect plan.watch(visit(0, "kit", "tv", "inn")) is :verify(_)
  plan.set_grace_days(14)
  plan.record_verification(Verification { date: day(10), member: "kit", device: "tv" })
  plan.set_grace_days(7)
  expect plan.watch(visit(8, "kit", "tv", "inn")) is :verify(Warned { grace_days_left: 2, .. })
  plan.record_verification(Verification { date: day(9), member: "kit", device: "tv" })
  expect plan.watch(visit(each(9, 10), "kit", "tv", "inn")) is :allow(_)
  expect plan.watch(visit(11, "kit", "tv", "inn")) is :refuse(_)
}

test "a stranger keeps their days only on the devices where they were told of them" {
  var plan = family()
  expect plan.watch(visit(0, "zed", "tv", "inn")) is :verify(_)
  expect plan.watch(visit(1, "zed", "phone", "inn")) is :verify(_)
  plan.set_grace_days(2)
  expect plan.watch(visit(3, "zed", "tablet", "inn")) is :refuse(_)
  expect plan.watch(visit(7, "zed", each("tv", "phone"), "inn")) is :verify(_)
}

test "days that a late event was told of count from its warning" {
  var plan = family()
  expect plan.check_in(visit(50, "ann", "phone", "elm"))
  expect plan.watch(visit(20, "ann", "tv", "inn")) is :verify(Warned { grace_days_left: 7, .. })
  plan.set_grace_days(2)
  expect plan.watch(visit(20, "ann", "tv", "inn")) is :verify(Warned { grace_days_left: 7, .. })
  expect plan.watch(visit(57, "ann", "tv", "inn")) is :verify(Warned { grace_days_left: 0, .. })
  expect plan.watch(visit(58, "ann", "tv", "inn")) is :refuse(_)
}

test "a new grace period changes nothing else, and one that's too long changes nothing" {
  var plan = family(Policy { ..usual_policy, verified_days_per_year: 10, devices_per_member: 1 })
  expect plan.check_in(visit(0, "ann", "tv", "elm"))
  expect plan.watch(visit(0, "ann", "phone", "inn")) is :verify(_)
  plan.record_verification(Verification { date: day(0), member: "ann", device: "phone" })

  before = copy plan
  expect plan.set_grace_days(each(10, 11)) fails :grace_too_long
  expect plan == before

  grace_days = each(0, 7, 9)
  plan.set_grace_days(grace_days)
  expect plan == Household { ..before, policy: Policy { ..before.policy, grace_days } }
}

test "the longest grace period outlasts the calendar, and can't be taken back once it's told of" {
  var plan = family()
  plan.set_grace_days(1 << 56)
  attempt = Visit { ..visit(0, "ann", "tv", "inn"), date: Date { year: 0, month: 1, day: 1 } }
  expect plan.watch(attempt) is :verify(warned) and warned.grace_days_left == 1 << 56
  plan.set_grace_days(0)
  expect plan.watch(Visit { ..attempt, date: Date { year: 9999, month: 12, day: 31 } })
    is :verify(_)
}
