// The harm behind the rule about warnings, from the viewer's side. It doesn't depend on what a
// warning is or on when one is cleared, but only on what the viewer was told.
part of events

// True unless this outcome refuses someone on a date that an earlier answer said they had left on
// that device.
spec fn breaks_no_promise(history: [Event], outcomes: [Outcome], at: Int) -> Bool {
  some(:answered(:refuse(_))) = outcomes.get(at) else return true
  some(:watch(visit)) = history.get(at) else return false
  every earlier in 0..at {
    if history[earlier] is :watch(told)
        and outcomes[earlier] is :answered(:verify(warned))
        and told.member == visit.member
        and told.device == visit.device {
      time.days_between(answered_on(told), answered_on(visit)) > warned.grace_days_left
    }
  }
}

// True if the days left that this outcome gave fit in the viewer's present grace period, and would
// fit in a new one.
spec fn can_keep_promise(plan: Household, event: Event, outcome: Outcome) -> Bool {
  :watch(told) = event else return true
  :answered(:verify(warned)) = outcome else return true
  if not plan.has_reached(answered_on(told)) or warned.grace_days_left > plan.policy.grace_days {
    return false
  }

  date = plan.warned_on(told.member, told.device) else return true
  time.days_between(date, answered_on(told)) + warned.grace_days_left <= plan.policy.grace_days
}
