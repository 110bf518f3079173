// The harm behind the rule about warnings, from the viewer's side. It doesn't depend on what a
// warning is or on when one is cleared, but only on what the viewer was told.
part of events

// True unless this outcome refuses someone on a date that an earlier answer said they had left on
// that device.
spec fn breaks_no_promise(history: [Event], outcomes: [Outcome], at: Int) -> Bool {
  some(:answered(:refuse(_))) = outcomes.get(at) else return true
  some(:watch(visit)) = history.get(at) else return false
  every earlier in 0..at {
    if history[earlier] is :watch(told)
        and outcomes[earlier] is :answered(:verify(warned))
        and told.member == visit.member
        and told.device == visit.device {
      time.days_between(answered_on(told), answered_on(visit)) > warned.grace_days_left
    }
  }
}

// The rest ties the log to the household, for the proof.

// True if the household has promised the days left that this outcome gave.
spec fn can_keep_promise(plan: Household, event: Event, outcome: Outcome) -> Bool {
  :watch(told) = event else return true
  :answered(:verify(warned)) = outcome else return true
  plan.has_promised(told.member, told.device, answered_on(told), warned.grace_days_left)
}

spec fn keeps_promises(
  before: Household,
  event: Event,
  outcome: Outcome,
  after: Household,
) -> Bool {
  can_keep_promise(after, event, outcome)
    and (every person: MemberId, device: DeviceId, date: Date, days: Int {
      if before.has_promised(person, device, date, days) {
        after.has_promised(person, device, date, days)
      }
    })
    and if outcome is :answered(:refuse(_)) {
      event is :watch(visit)
        and not before.has_promised(visit.member, visit.device, answered_on(visit), 0)
    }
}
