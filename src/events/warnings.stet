// The rule about warnings, in terms of a log's events and outcomes alone.
part of events

// A member's warning is about this device. Anyone else's is about all of them.
spec data Warning { person: MemberId, device: DeviceId, is_member: Bool, date: Date }

// The date that a watch, a check-in or an accepted change counts as.
spec fn date_of(event: Event, outcome: Outcome) -> Date? {
  if outcome is :rejected(_) { return none }

  match event {
    :watch(visit) => answered_on(visit)
    :check_in(visit) => counted_date(visit.date, visit.today)
    :invite(invite) => counted_date(invite.date, invite.today)
    :accept_invitation(reply) => counted_date(reply.date, reply.today)
    :declare_move(move) => counted_date(move.date, move.today)
    :record_verification(verification) => verified_on(verification)
    else => none
  }
}

spec fn is_no_later(event: Event, outcome: Outcome, limit: Date) -> Bool {
  if date_of(event, outcome) is some(date) { time.days_between(date, limit) >= 0 } else { true }
}

spec fn gives(event: Event, outcome: Outcome, warning: Warning, grace_days: Int) -> Bool {
  event is :watch(visit)
    and outcome is :answered(:verify(warned))
    and warned.grace_days_left >= grace_days
    and visit.member == warning.person
    and warning.is_member == (warned.reason != :not_a_member)
    and (visit.device == warning.device or not warning.is_member)
}

spec fn clears(event: Event, outcome: Outcome, warning: Warning, policy: Policy) -> Bool {
  if event is :reset_warnings(_) { return true }

  if not warning.is_member {
    return event is :accept_invitation(reply)
      and reply.member == warning.person
      and outcome is :done
  }

  match event {
    :remove_member(leaver) => leaver.member == warning.person and outcome is :done
    :watch(visit) | :check_in(visit) => visit.device == warning.device and match outcome {
      :checked_in(true) | :checked_in_untied =>
        time.days_between(counted_date(visit.date, visit.today), warning.date) <= policy.tie_days
      :answered(:allow(Allowed { basis: :home | :second_home, .. })) =>
        time.days_between(answered_on(visit), warning.date) <= policy.tie_days
      :answered(:allow(Allowed { basis: :travel_day, .. })) =>
        visit.member == warning.person and answered_on(visit) >= warning.date
      else => false
    }
    else => false
  }
}

// True if an event before `now` gave this warning, no event up to that one has a later date than
// the warning's, and none since has cleared it.
spec fn stands(
  history: [Event],
  outcomes: [Outcome],
  now: Int,
  warning: Warning,
  policy: Policy,
) -> Bool {
  now <= history.size and now <= outcomes.size and any given in 0..now {
    gives(history[given], outcomes[given], warning, grace_days_at(history, given, policy))
      and every at in 0..=given { is_no_later(history[at], outcomes[at], warning.date) }
      and every at in given + 1..now { not clears(history[at], outcomes[at], warning, policy) }
  }
}

// True unless this outcome is a refusal with no warning standing, or within that warning's grace.
spec fn follows_a_warning(history: [Event], outcomes: [Outcome], at: Int, policy: Policy) -> Bool {
  some(:answered(:refuse(refused))) = outcomes.get(at) else return true
  some(:watch(visit)) = history.get(at) else return false
  warning = Warning {
    person: visit.member,
    device: visit.device,
    is_member: refused.reason != :not_a_member,
    date: refused.warned_on,
  }

  stands(history, outcomes, at, warning, policy)
    and time.days_between(warning.date, answered_on(visit)) > grace_days_at(history, at, policy)
}

// The rest ties the log to the household, for the proof.

spec fn holds(plan: Household, warning: Warning) -> Bool {
  plan.warned_on(warning.person, warning.device) == warning.date
    and plan.is_member(warning.person) == warning.is_member
}

spec fn keeps_date(before: Household, event: Event, outcome: Outcome, after: Household) -> Bool {
  (if before.latest_date is some(date) { after.has_reached(date) } else { true })
    and (if date_of(event, outcome) is some(date) { after.has_reached(date) } else { true })
}

spec fn keeps_warnings(
  before: Household,
  event: Event,
  outcome: Outcome,
  after: Household,
) -> Bool {
  (every warning: Warning {
    if holds(after, warning) {
      (holds(before, warning) and not clears(event, outcome, warning, after.policy))
        or (gives(event, outcome, warning, before.policy.grace_days)
          and after.latest_date == warning.date)
    }
  })
    and (if outcome is :answered(:refuse(refused)) {
      event is :watch(visit)
        and holds(before, Warning {
          person: visit.member,
          device: visit.device,
          is_member: refused.reason != :not_a_member,
          date: refused.warned_on,
        })
        and time.days_between(refused.warned_on, answered_on(visit)) > before.policy.grace_days
    } else {
      true
    })
}

spec fn has_reached_all(plan: Household, history: [Event], outcomes: [Outcome]) -> Bool {
  outcomes.size <= history.size and every at in 0..outcomes.size {
    if date_of(history[at], outcomes[at]) is some(date) { plan.has_reached(date) }
  }
}

spec fn has_logged_warnings(
  plan: Household,
  history: [Event],
  outcomes: [Outcome],
  policy: Policy,
) -> Bool {
  every warning: Warning {
    if holds(plan, warning) { stands(history, outcomes, outcomes.size, warning, policy) }
  }
}
