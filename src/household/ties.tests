import ../fixtures { day, family, visit }

test "a check-in at home ties a device through the last of its tie days" {
  var plan = family()
  expect plan.check_in(visit(0, "ann", "phone", "elm"))
  expect plan.check_in(visit(5, "ann", "tv", "elm"))
  expect plan.tied_devices(day(30)) == ["phone", "tv"]
  expect plan.tied_devices(day(31)) == ["tv"]
}

test "a check-in elsewhere, or by a guest, ties nothing" {
  var plan = family()
  expect not plan.check_in(visit(0, "ann", "phone", "cafe"))
  expect not plan.check_in(visit(0, "guest", "laptop", "elm"))
  expect plan.ties.is_empty()
}

test "a check-in that arrives late doesn't shorten a tie" {
  var plan = family()
  expect plan.check_in(visit(20, "ann", "phone", "elm"))
  expect plan.check_in(visit(0, "ann", "phone", "elm"))
  expect plan.is_tied("phone", day(50))
}

// Without `today`, the library has nothing to check a date against.
test "a check-in ties its device on earlier dates too, even if it's dated far ahead" {
  var plan = family()
  expect plan.watch(visit(0, "ann", "tv", "inn")) is :verify(_)
  expect plan.watch(visit(8, "ann", "tv", "inn")) is :refuse(_)
  expect plan.check_in(visit(9000, "ann", "tv", "elm"))
  expect plan.watch(visit(9, "ann", "tv", "inn")) is :allow(Allowed { basis: :tied_device, .. })
  expect plan.tied_devices(day(-900)) == ["tv"]
}
