import ../fixtures { day, family, usual_policy, visit }

fn family_with_places(limit: Int) -> Household {
  family(Policy { ..usual_policy, devices_per_member: limit })
}

test "forty friends can watch at home, but only two of them take Ann's plan away" {
  var plan = family_with_places(2)
  for friend in 0..40 {
    device = DeviceId("phone {friend}")
    expect plan.watch(visit(0, "ann", device, "elm")) == :allow(Allowed {
      basis: :home,
      travel_days_left: 30,
      tied: if friend < 2 { none } else { false },
    })

    expect (plan.watch(visit(0, "ann", device, "inn")) is :allow(_)) == (friend < 2)
  }
}

test "a device keeps its place whoever renews it, even after its tie has run out" {
  var plan = family_with_places(1)
  expect plan.check_in(visit(0, "ann", "tv", "elm"))
  expect plan.check_in(visit(90, "kit", "tv", "elm"))
  expect plan.check_in(visit(90, "ann", "phone", "elm"))
  expect plan.check_in(visit(90, "kit", "tablet", "elm"))
  expect plan.tied_devices(day(90)) == ["tv", "tablet"]
}

test "a new device replaces the oldest whose tie has run out, or the first among equals" {
  var plan = family_with_places(3)
  expect plan.check_in(visit(0, "kit", "tv", "elm"))
  expect plan.check_in(visit(2, "ann", "a", "elm"))
  expect plan.check_in(visit(1, "ann", "c", "elm"))
  expect plan.check_in(visit(1, "ann", "b", "elm"))
  expect plan.check_in(visit(31, "ann", "d", "elm"))
  expect plan.tied_devices(day(0)) == ["tv", "a", "c", "b"]
  expect plan.check_in(visit(40, "ann", "d", "elm"))
  expect plan.tied_devices(day(0)) == ["tv", "a", "b", "d"]
}

test "given today's date, a clock that's ahead takes no place from a running tie" {
  var plan = family_with_places(1)
  expect plan.check_in(visit(0, "ann", "tv", "elm"))
  ahead = visit(9000, "ann", "phone", "elm")
  expect plan.check_in(Visit { ..ahead, today: day(30) })
  expect plan.watch(Visit { ..ahead, today: day(30) }) is :allow(_)
  expect plan.tied_devices(day(30)) == ["tv"]

  // Without `today` the date is believed, so the TV's tie seems to have run out.
  expect plan.check_in(ahead)
  expect plan.tied_devices(day(30)) == ["phone"]
}

test "a visit that leaves a device untied clears every member's warning that a tie would" {
  var plan = family_with_places(1)
  expect plan.check_in(visit(40, "ann", "tv", "elm"))
  expect plan.watch(visit(40, "kit", "phone", "inn")) is :verify(_)
  expect plan.watch(visit(41, "ann", "phone", "inn")) is :verify(_)
  expect plan.check_in(visit(10, "ann", "phone", "elm"))
  expect plan.warned_on("kit", "phone") is none and plan.warned_on("ann", "phone") == day(41)
}

test "a visit that leaves a device untied still counts as use of the main home" {
  var plan = family_with_places(1)
  expect plan.check_in(visit(0, "ann", "tv", "elm"))
  expect plan.check_in(visit(30, "ann", "phone", "elm"))
  expect not plan.is_tied("phone", day(30)) and not plan.seems_to_have_moved(day(60))
}

test "removing a member releases their devices only under a limit, and brings back no warning" {
  is_limited = each(true, false)
  var plan = if is_limited { family_with_places(2) } else { family() }
  expect plan.watch(visit(0, "ann", "tablet", "inn")) is :verify(_)
  expect plan.check_in(visit(1, "ann", "tv", "elm"))
  for device in ["phone", "tv", "tablet"] {
    expect plan.check_in(visit(1, "kit", DeviceId(device), "elm"))
  }

  plan.remove_member("kit")
  expect plan.tied_devices(day(1)) == if is_limited { ["tv"] } else { ["tv", "phone", "tablet"] }
  expect plan.warned_on("ann", "tablet") is none
}
