import ../fixtures { day, family, visit }

fn Household.verify(edit self, on_day: Int, member: MemberId) {
  @record_verification(Verification { date: day(on_day), member, device: "tv" })
}

test "a verification lasts for one date on one device, and doesn't extend the grace period" {
  var plan = family()
  expect plan.verify(0, "ann") fails :nothing_to_verify
  expect plan.watch(visit(0, "ann", "tv", "inn")) is :verify(_)
  plan.verify(0, "ann")
  expect plan.watch(visit(0, "ann", "tv", "inn"))
    == :allow(Allowed { basis: :verified, travel_days_left: 30 })
  expect plan.watch(visit(0, "ann", "phone", "inn")) is :verify(_)
  expect plan.watch(visit(7, "ann", "tv", "inn")) is :verify(_)
  plan.verify(7, "ann")
  expect plan.verify(8, "ann") fails :grace_has_ended
  expect plan.watch(visit(8, "ann", "tv", "inn")) is :refuse(_)
}

test "a removed member can verify during their grace period, but a stranger can't" {
  var plan = family()
  plan.remove_member("kit")
  expect plan.watch(visit(0, "kit", "tv", "elm")) is :verify(_)
  plan.verify(0, "kit")
  expect plan.watch(visit(0, "kit", "tv", "elm")) is :allow(_)

  plan.invite("zed", :adult, day(0))
  plan.remove_member("zed")
  expect plan.watch(visit(0, "zed", "tv", "elm")) is :verify(_)
  expect plan.verify(0, "zed") fails :not_a_member
}

test "a verification from earlier that day doesn't hide a new warning" {
  var plan = family()
  expect plan.watch(visit(0, "kit", "tv", "inn")) is :verify(_)
  plan.verify(0, "kit")
  plan.remove_member("kit")
  expect plan.watch(visit(0, "kit", "tv", "inn")) is :verify(Warned { reason: :not_a_member, .. })
}
