// Where passes come from, in terms of a log's events and outcomes alone.
part of events

spec fn issues(event: Event, outcome: Outcome, member: MemberId, date: Date) -> Bool {
  outcome is :done
    and event is :issue_pass(pass)
    and pass.member == member
    and pass.from <= date <= pass.through
}

spec fn was_issued(
  history: [Event],
  outcomes: [Outcome],
  now: Int,
  member: MemberId,
  date: Date,
) -> Bool {
  now <= history.size
    and now <= outcomes.size
    and any at in 0..now { issues(history[at], outcomes[at], member, date) }
}

// True unless this outcome is a travel day for which no pass had been issued.
spec fn follows_a_pass(history: [Event], outcomes: [Outcome], at: Int) -> Bool {
  some(:answered(:allow(Allowed { basis: :travel_day, .. }))) = outcomes.get(at) else return true
  history.get(at) is some(:watch(visit))
    and was_issued(history, outcomes, at, visit.member, answered_on(visit))
}

// The rest ties the log to the household, for the proof.

spec fn is_covered(plan: Household, member: MemberId, date: Date) -> Bool {
  plan.holds_pass(member, date) or plan.has_spent(member, date)
}

spec fn keeps_passes(before: Household, event: Event, outcome: Outcome, after: Household) -> Bool {
  (every member: MemberId, date: Date {
    is_covered(after, member, date)
      == (is_covered(before, member, date) or issues(event, outcome, member, date))
  })
    and if outcome is :answered(:allow(Allowed { basis: :travel_day, .. })) {
      event is :watch(visit) and is_covered(before, visit.member, answered_on(visit))
    }
}

spec fn has_logged_passes(plan: Household, history: [Event], outcomes: [Outcome]) -> Bool {
  every member: MemberId, date: Date {
    if is_covered(plan, member, date) { was_issued(history, outcomes, outcomes.size, member, date) }
  }
}
