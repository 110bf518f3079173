// The harm behind the rule about warnings, from the viewer's side. It doesn't depend on what a
// warning is or on when one is cleared, but only on what the viewer was told.
part of events

spec data Assurance { member: MemberId, device: DeviceId, date: Date, days_left: Int }

// The days that this outcome leads a viewer to count on.
spec fn assurance(event: Event, outcome: Outcome) -> Assurance? {
  if event is :watch(told) and outcome is :answered(:verify(warned)) {
    return Assurance {
      member: told.member,
      device: told.device,
      date: answered_on(told),
      days_left: warned.grace_days_left,
    }
  }

  if event is :record_verification(passed) and outcome is :done {
    return Assurance {
      member: passed.member,
      device: passed.device,
      date: verified_on(passed),
      days_left: 0,
    }
  }

  none
}

// True unless this outcome refuses someone on a date that an earlier answer said they had left on
// that device, or on or before a date that they've verified for there.
spec fn breaks_no_promise(history: [Event], outcomes: [Outcome], at: Int) -> Bool {
  some(:answered(:refuse(_))) = outcomes.get(at) else return true
  some(:watch(visit)) = history.get(at) else return false
  every earlier in 0..at {
    if assurance(history[earlier], outcomes[earlier]) is some(given)
        and given.member == visit.member
        and given.device == visit.device {
      time.days_between(given.date, answered_on(visit)) > given.days_left
    }
  }
}

// The rest ties the log to the household, for the proof.

// True if the household has promised the days left that this outcome gave.
spec fn can_keep_promise(plan: Household, event: Event, outcome: Outcome) -> Bool {
  given = assurance(event, outcome) else return true
  plan.has_promised(given.member, given.device, given.date, given.days_left)
}

spec fn keeps_promises(
  before: Household,
  event: Event,
  outcome: Outcome,
  after: Household,
) -> Bool {
  can_keep_promise(after, event, outcome)
    and (every person: MemberId, device: DeviceId, date: Date, days: Int {
      if before.has_promised(person, device, date, days) {
        after.has_promised(person, device, date, days)
      }
    })
    and if outcome is :answered(:refuse(_)) {
      event is :watch(visit)
        and not before.has_promised(visit.member, visit.device, answered_on(visit), 0)
    }
}
