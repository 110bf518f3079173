// What the service's own date protects a household from, whatever dates the devices give.
part of events

// The date that a watch counts as.
spec fn answered_on(visit: Visit) -> Date { visit.today else visit.date }

// True if the event has the service's date, and that's no later than this day.
spec fn is_handled_by(event: Event, day: Date) -> Bool {
  given = match event {
    :watch(visit) | :check_in(visit) => visit.today
    :list_devices(on) => on.today
    :release_device(released) => released.today
    :invite(invite) => invite.today
    :accept_invitation(reply) => reply.today
    :remove_member(leaver) => leaver.today
    :issue_pass(pass) => pass.today
    :request_second_home(home) | :approve_second_home(home) | :drop_second_home(home) => home.today
    :declare_move(move) => move.today
    :record_verification(verification) => verification.today
    :set_grace_days(period) => period.today
    :reset_warnings(reset) => reset.today
  }

  given is some(today) and today <= day
}

spec fn stays_in_the_present(before: Household, event: Event, after: Household) -> Bool {
  every day: Date {
    if before.has_nothing_after(day) and is_handled_by(event, day) { after.has_nothing_after(day) }
  }
}
