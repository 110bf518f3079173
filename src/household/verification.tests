import ../fixtures { day, family, join, pass, usual_policy, visit }

fn Household.verify(edit self, on_day: Int, member: MemberId) {
  @record_verification(Verification { date: day(on_day), member, device: "tv" })
}

test "a verification lasts for one date on one device, and doesn't extend the grace period" {
  var plan = family()
  expect plan.verify(0, "ann") fails :nothing_to_verify
  expect plan.watch(visit(0, "ann", "tv", "inn")) is :verify(_)
  plan.verify(0, "ann")
  expect plan.watch(visit(0, "ann", "tv", "inn"))
    == :allow(Allowed { basis: :verified, travel_days_left: 30 })
  expect plan.watch(visit(0, "ann", "phone", "inn")) is :verify(_)
  expect plan.watch(visit(7, "ann", "tv", "inn")) is :verify(_)
  plan.verify(7, "ann")
  expect plan.verify(8, "ann") fails :grace_has_ended
  expect plan.watch(visit(8, "ann", "tv", "inn")) is :refuse(_)
}

test "a removed member can verify during their grace period, but a stranger can't" {
  var plan = family()
  plan.remove_member("kit")
  expect plan.watch(visit(0, "kit", "tv", "elm")) is :verify(_)
  plan.verify(0, "kit")
  expect plan.watch(visit(0, "kit", "tv", "elm")) is :allow(_)

  plan.invite("zed", :adult, day(0))
  plan.remove_member("zed")
  expect plan.watch(visit(0, "zed", "tv", "elm")) is :verify(_)
  expect plan.verify(0, "zed") fails :not_a_member
}

test "a verification from earlier that day doesn't hide a new warning" {
  var plan = family()
  expect plan.watch(visit(0, "kit", "tv", "inn")) is :verify(_)
  plan.verify(0, "kit")
  plan.remove_member("kit")
  expect plan.watch(visit(0, "kit", "tv", "inn")) is :verify(Warned { reason: :not_a_member, .. })
}

const limited_policy = Policy { ..usual_policy, verified_days_per_year: 10 }

// Returns true if the viewer gets to watch away from home, after verifying if they're asked to.
fn Household.tries_to_watch(edit self, on_day: Int, member: MemberId, device: DeviceId) -> Bool {
  attempt = visit(on_day, member, device, "inn")
  if @watch(attempt) is :verify(_) {
    @record_verification(Verification { date: attempt.date, member, device }) catch _ {
      return false
    }
  }

  @watch(attempt) is :allow(_)
}

test "re-adding ten friends every 8 days gives each of them only a year's verified days" {
  var plan = family(limited_policy), watched = Map<MemberId, Int>()
  for on_day in 0..365 {
    for number in 0..10 {
      friend = MemberId("friend {number}")
      if on_day % 8 == 0 {
        join(edit plan, friend, :adult)
        plan.remove_member(friend)
      }

      if plan.tries_to_watch(on_day, friend, "tv") { watched.increment(friend) }
    }
  }

  expect watched.values() == List.filled(10, 10)
}

test "a travel day on every ninth date adds only a year's verified days to the allowance" {
  (policy, expected) = each((usual_policy, 278), (limited_policy, 40))
  var plan = family(policy), watched = 0
  for on_day in 0..365 {
    if on_day % 9 == 8 { plan.issue_pass("ann", pass(on_day, on_day)) }
    if plan.tries_to_watch(on_day, "ann", "tv") { watched += 1 }
  }

  expect watched == expected
}

test "a new device on each date gets no more verified days, until the new year" {
  var plan = family(limited_policy)
  for on_day in 0..=365 {
    expect plan.tries_to_watch(on_day, "ann", DeviceId("tv {on_day}")) == (on_day % 365 < 10)
  }
}
