import ../fixtures { day, family, join, pass, remedy_in, usual_policy, visit }

fn family_in_two_homes() -> Household {
  var plan = family()
  plan.request_second_home("kit", "oak")
  plan.approve_second_home("kit", "oak")
  plan
}

test "a year at an approved second home spends nothing, even under a pass" {
  var plan = family_in_two_homes()
  plan.issue_pass("kit", pass(0, 13))
  for today in 0..365 {
    expect plan.watch(visit(today, "kit", "tv", "oak"))
      == :allow(Allowed { basis: :second_home, travel_days_left: 30 })
  }

  expect plan.ties["tv"] == Tie { home: "oak", checked_in_on: day(364) }
}

test "a second home counts once it's approved" {
  var plan = family(Policy { ..usual_policy, travel_days_per_year: 0 })
  attempt = visit(0, "kit", "tv", "oak")
  expect remedy_in(plan.watch(attempt)) == :request_second_home
  plan.request_second_home("kit", "oak")
  expect remedy_in(plan.watch(attempt)) == :get_second_home_approved
  plan.approve_second_home("kit", "oak")
  expect plan.watch(attempt) is :allow(_)
}

test "a second home is only that child's, and ends with their membership" {
  var plan = family_in_two_homes()
  expect not plan.check_in(visit(0, "ann", "phone", "oak"))
  plan.remove_member("kit")
  join(edit plan, "kit", :adult)
  expect not plan.check_in(visit(0, "kit", "tv", "oak"))
}

test "the old second home lasts until a new one is approved, or it's dropped" {
  var plan = family_in_two_homes()
  plan.request_second_home("kit", "ash")
  plan.drop_second_home("kit", "ash")
  expect plan.approve_second_home("kit", "ash") fails :not_requested
  plan.request_second_home("kit", "yew")
  expect plan.check_in(visit(0, "kit", "tv", "oak"))
  plan.approve_second_home("kit", "yew")
  expect not plan.check_in(visit(0, "kit", "tv", "oak"))
  plan.drop_second_home("kit", "yew")
  expect not plan.check_in(visit(0, "kit", "tv", "yew"))
  expect plan.is_tied("tv", day(30))
}

test "a request is for a child, and for a network that isn't their home yet" {
  var plan = family_in_two_homes()
  expect plan.request_second_home("ann", "ash") fails :not_a_child
  expect plan.request_second_home("zed", "ash") fails :not_a_member
  expect plan.request_second_home("kit", "elm") fails :already_a_home
  expect plan.request_second_home("kit", "oak") fails :already_a_home
  expect plan.drop_second_home("kit", "ash") fails :not_requested
}

test "a request for the home that the family has since moved to doesn't cost a child their other" {
  var plan = family_in_two_homes()
  plan.request_second_home("kit", "ash")
  plan.declare_move("ash", day(0))
  expect plan.approve_second_home("kit", "ash") fails :already_a_home
  expect plan.watch(visit(0, "kit", "tv", "oak")) is :allow(Allowed { basis: :second_home, .. })
}

test "a child whose second home has become the main one is told to request another" {
  var plan = family(Policy { ..usual_policy, travel_days_per_year: 0 })
  plan.request_second_home("kit", "oak")
  plan.approve_second_home("kit", "oak")
  plan.declare_move("oak", day(0))
  expect remedy_in(plan.watch(visit(0, "kit", "tv", "elm"))) == :request_second_home
}
