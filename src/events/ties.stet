// When a device may lose its tie, and that a released one stays untied, in terms of events.
part of events

spec fn releases(event: Event, outcome: Outcome, device: DeviceId) -> Bool {
  outcome is :done and event is :release_device(released) and released.device == device
}

// True if the outcome says that the event tied this device.
spec fn ties_at_home(event: Event, outcome: Outcome, device: DeviceId) -> Bool {
  event is :watch(visit) | :check_in(visit) and visit.device == device and match outcome {
    :checked_in(is_at_home) => is_at_home
    :answered(:allow(allowed)) => allowed.basis is :home | :second_home and allowed.tied is none
    else => false
  }
}

// True if an event before `now` tied this device at a home, and none since has released it by name.
spec fn has_been_home(history: [Event], outcomes: [Outcome], now: Int, device: DeviceId) -> Bool {
  now <= history.size and now <= outcomes.size and any tied in 0..now {
    ties_at_home(history[tied], outcomes[tied], device)
      and every at in tied + 1..now { not releases(history[at], outcomes[at], device) }
  }
}

// True unless this outcome lets in a device as tied that hasn't been home since it was released.
spec fn follows_a_tie(history: [Event], outcomes: [Outcome], at: Int) -> Bool {
  some(:answered(:allow(Allowed { basis: :tied_device, .. }))) = outcomes.get(at) else return true
  history.get(at) is some(:watch(visit)) and has_been_home(history, outcomes, at, visit.device)
}

// No device loses a day of its tie from the event's date on, unless it's released by name or the
// member whose place it holds is removed.
spec fn cuts_no_tie_short(
  before: Household,
  event: Event,
  outcome: Outcome,
  after: Household,
) -> Bool {
  every device: DeviceId, date: Date {
    if before.is_tied(device, date) and is_no_later(event, outcome, date) {
      after.is_tied(device, date)
        or releases(event, outcome, device)
        or (outcome is :done
          and event is :remove_member(leaver)
          and before.holds_place(device, leaver.member))
    }
  }
}

// The rest ties the log to the household, for the proof.

spec fn keeps_ties(before: Household, event: Event, outcome: Outcome, after: Household) -> Bool {
  (every device: DeviceId {
    if after.ties.has(device) {
      ties_at_home(event, outcome, device)
        or (before.ties.has(device) and not releases(event, outcome, device))
    }
  })
    and if outcome is :answered(:allow(Allowed { basis: :tied_device, .. })) {
      event is :watch(visit) and before.ties.has(visit.device)
    }
}

spec fn has_logged_ties(plan: Household, history: [Event], outcomes: [Outcome]) -> Bool {
  every device: DeviceId {
    if plan.ties.has(device) { has_been_home(history, outcomes, outcomes.size, device) }
  }
}
