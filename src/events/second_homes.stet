// How long an approved second home lasts, in terms of a log's events and outcomes alone.
part of events

spec data ChildsHome { member: MemberId, network: Network }

spec fn is_about(change: SecondHome, home: ChildsHome) -> Bool {
  change.member == home.member and change.network == home.network
}

spec fn approves(event: Event, outcome: Outcome, home: ChildsHome) -> Bool {
  outcome is :done and event is :approve_second_home(approved) and is_about(approved, home)
}

spec fn ends(event: Event, outcome: Outcome, home: ChildsHome) -> Bool {
  outcome is :done and match event {
    :approve_second_home(other) => other.member == home.member and other.network != home.network
    :drop_second_home(dropped) => is_about(dropped, home)
    :remove_member(leaver) => leaver.member == home.member
    else => false
  }
}

// True if an event before `now` approved this home, and none since has ended it.
spec fn is_approved(history: [Event], outcomes: [Outcome], now: Int, home: ChildsHome) -> Bool {
  now <= history.size and now <= outcomes.size and any given in 0..now {
    approves(history[given], outcomes[given], home)
      and every at in given + 1..now { not ends(history[at], outcomes[at], home) }
  }
}

// A family may have moved into the child's second home, which is then named as the main one.
spec fn is_right_for_home(outcome: Outcome, is_second_home: Bool) -> Bool {
  match outcome {
    :answered(:allow(Allowed { basis: :home, .. })) => true
    :answered(:allow(Allowed { basis: :second_home, .. })) => is_second_home
    else => not is_second_home
  }
}

spec fn follows_approvals(history: [Event], outcomes: [Outcome], at: Int) -> Bool {
  some(:watch(visit)) = history.get(at) else return true
  here = ChildsHome { member: visit.member, network: visit.network }
  outcomes.get(at) is some(outcome)
    and is_right_for_home(outcome, is_approved(history, outcomes, at, here))
}

// The rest ties the log to the household, for the proof.

spec fn has_second_home(plan: Household, home: ChildsHome) -> Bool {
  plan.second_home_of(home.member) == home.network
}

spec fn keeps_second_homes(
  before: Household,
  event: Event,
  outcome: Outcome,
  after: Household,
) -> Bool {
  (every home: ChildsHome {
    has_second_home(after, home)
      == (approves(event, outcome, home)
        or (has_second_home(before, home) and not ends(event, outcome, home)))
  })
    and if event is :watch(visit) {
      is_right_for_home(outcome, before.second_home_of(visit.member) == visit.network)
    }
}

spec fn has_logged_approvals(plan: Household, history: [Event], outcomes: [Outcome]) -> Bool {
  every home: ChildsHome {
    has_second_home(plan, home) == is_approved(history, outcomes, outcomes.size, home)
  }
}
