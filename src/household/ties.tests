import ../fixtures { day, family, visit }

test "a check-in at home ties a device through the last of its tie days" {
  var plan = family()
  expect plan.check_in(visit(0, "ann", "phone", "elm"))
  expect plan.check_in(visit(5, "ann", "tv", "elm"))
  expect plan.tied_devices(day(30)) == ["phone", "tv"]
  expect plan.tied_devices(day(31)) == ["tv"]
}

test "a check-in elsewhere, or by a guest, ties nothing" {
  var plan = family()
  expect not plan.check_in(visit(0, "ann", "phone", "cafe"))
  expect not plan.check_in(visit(0, "guest", "laptop", "elm"))
  expect plan.ties.is_empty()
}

test "a check-in that arrives late doesn't shorten a tie" {
  var plan = family()
  expect plan.check_in(visit(20, "ann", "phone", "elm"))
  expect plan.check_in(visit(0, "ann", "phone", "elm"))
  expect plan.is_tied("phone", day(50))
}

// Without `today`, the library has nothing to check a date against.
test "a check-in ties its device on earlier dates too, even if it's dated far ahead" {
  var plan = family()
  expect plan.watch(visit(0, "ann", "tv", "inn")) is :verify(_)
  expect plan.watch(visit(8, "ann", "tv", "inn")) is :refuse(_)
  expect plan.check_in(visit(9000, "ann", "tv", "elm"))
  expect plan.watch(visit(9, "ann", "tv", "inn")) is :allow(Allowed { basis: :tied_device, .. })
  expect plan.tied_devices(day(-900)) == ["tv"]
}

test "a released device is tied on no date, and comes last once it has been home again" {
  var plan = family()
  for device in ["tablet", "phone", "tv"] {
    expect plan.check_in(visit(5, "ann", DeviceId(device), "elm"))
  }

  plan.release_device("tablet")
  expect plan.tied_devices(day(each(-900, 5, 35))) == ["phone", "tv"]
  expect plan.watch(visit(6, "ann", "tablet", "inn")) is :verify(_)
  expect plan.check_in(visit(7, "kit", "tablet", "elm"))
  expect plan.tied_devices(day(7)) == ["phone", "tv", "tablet"]
}

test "a device can be released once, even if its tie has run out" {
  var plan = family()
  expect plan.release_device("tv") fails :unknown_device
  expect plan.check_in(visit(0, "ann", "tv", "elm"))
  expect plan.watch(visit(90, "ann", "tv", "inn")) is :verify(_)
  plan.release_device("tv")
  expect plan.release_device("tv") fails :unknown_device
}

test "a release brings back no warning that was cleared, and keeps those that stand" {
  var plan = family()
  expect plan.watch(visit(0, "ann", "tv", "inn")) is :verify(_)
  expect plan.watch(visit(0, "zed", "tv", "inn")) is :verify(_)
  expect plan.check_in(visit(1, "kit", "tv", "elm"))
  expect plan.watch(visit(32, "kit", "tv", "inn")) is :verify(_)

  plan.release_device("tv")
  expect plan.warned_on("ann", "tv") is none
  expect plan.warned_on("kit", "tv") == day(32) and plan.warned_on("zed", "tv") == day(0)
}
