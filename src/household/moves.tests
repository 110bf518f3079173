import ../fixtures { day, family, remedy_in, usual_policy, visit }

test "after a move, old ties run out and only the new home renews them" {
  var plan = family()
  expect plan.check_in(visit(0, "kit", "tv", "elm"))
  plan.declare_move("fir", day(1))
  expect plan.watch(visit(1, "ann", "phone", "fir")) is :allow(Allowed { basis: :home, .. })
  expect plan.watch(visit(30, "kit", "tv", "elm")) is :allow(Allowed { basis: :tied_device, .. })
  expect plan.watch(visit(31, "kit", "tv", "elm")) is :verify(_)
}

test "moves are spaced out, and repeating one doesn't count" {
  var plan = family()
  plan.declare_move("fir", day(0))
  expect plan.declare_move("fir", day(50)) fails :already_a_home
  expect plan.declare_move("ash", day(each(-200, 0, 89))) fails :moved_too_recently
  expect plan.declare_move("elm", day(each(-200, -1))) fails :moved_too_recently
  plan.declare_move(each("ash", "elm"), day(90))
}

test "a travel pass comes before a move back, which is also named as a second step" {
  (travel_days_per_year, remedy) = each((1, Remedy.get_travel_pass), (0, Remedy.declare_move))
  var plan = family(Policy { ..usual_policy, travel_days_per_year })
  plan.declare_move("fir", day(0))
  plan.invite("ben", :adult, day(0))
  expect remedy_in(plan.watch(visit(0, "ann", "tv", "elm"))) == remedy
  expect plan.watch(visit(0, "ben", "tv", "elm")) is :verify(warned) and warned.then == remedy
}

test "a move is suggested only if the home is unused and the move would be accepted" {
  var plan = family(Policy { ..usual_policy, travel_days_per_year: 0 })
  expect remedy_in(plan.watch(visit(0, "ann", "tv", "fir"))) == :check_in_at_home
  expect plan.check_in(visit(0, "kit", "tablet", "elm"))
  expect remedy_in(plan.watch(visit(30, "ann", "tv", "fir"))) == :check_in_at_home
  expect remedy_in(plan.watch(visit(31, "ann", "tv", "fir"))) == :declare_move
  plan.declare_move("fir", day(31))
  expect remedy_in(plan.watch(visit(120, "ann", "tv", "ash"))) == :check_in_at_home
  expect remedy_in(plan.watch(visit(121, "ann", "tv", "ash"))) == :declare_move
}

// Without `today`, the library has nothing to check a date against.
test "a move that's dated far ahead takes effect at once, and blocks others until then" {
  var plan = family()
  plan.declare_move("fir", day(9000))
  expect plan.home == "fir"
  expect plan.declare_move("ash", day(each(1, 9089))) fails :moved_too_recently
}
