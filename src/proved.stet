// Rules that take several calls to state. These functions exist for their claims, and the tests run
// those about remedies and verifying too.
import time { Date }
import ./answers { Remedy }
import ./events { Move }
import ./household { Household, Pass, Role, Verification, Visit, counted_date }
import ./names { DeviceId, Network }
import ./rejections { Rejection }

// What a remedy leaves to the family.
pub data Choices {
  role: Role,  // The one that a new invitation gives.
  // Which of the member's places to free. The count goes round, so any number will do.
  place: Size,
}

// Does what a remedy says on the visit's date, which fails if the household rejects it.
pub fn follow(edit plan: Household, remedy: Remedy, visit: Visit, choices: Choices) {
  Visit { date, member, network, .. } = visit
  match remedy {
    :accept_invitation => plan.accept_invitation(member, date)
    :ask_for_invitation => {
      plan.invite(member, choices.role, date)
      plan.accept_invitation(member, date)
    }
    :get_own_plan => plan = Household(plan.policy, member, network)
    :get_second_home_approved => plan.approve_second_home(member, network)
    :get_travel_pass => plan.issue_pass(member, Pass { from: date, through: date })
    :request_second_home => {
      plan.request_second_home(member, network)
      plan.approve_second_home(member, network)
    }
    :declare_move => plan.declare_move(network, date)
    :check_in_at_home => _ = plan.check_in(Visit { ..visit, network: plan.home })
    :release_device => {
      devices = plan.devices_of(member)
      if devices.is_empty() { fail Rejection.unknown_device }
      plan.release_device(devices[choices.place % devices.size])
    }
  }
}

fn take_way_back(
  edit plan: Household,
  visit: Visit,
  remedy: Remedy,
  then: Remedy?,
  choices: Choices,
) {
  proved require visit.today is none and plan.is_way_back(visit, remedy, then)

  // The viewer ends up as a member who is at a home, on a tied device, or able to travel.
  claim succeeds and plan.is_member(visit.member)
  claim visit.network == plan.home
    or plan.second_home_of(visit.member) == visit.network
    or plan.is_tied(visit.device, visit.date)
    or plan.has_spent(visit.member, visit.date)
    or (plan.holds_pass(visit.member, visit.date)
      and plan.travel_days_left(visit.member, visit.date.year) > 0)

  // Someone who has yet to join holds no places, so they'll have one for the device.
  prove plan.is_member(visit.member) or not plan.is_out_of_places(visit.member)

  follow(edit plan, remedy, visit, choices)
  prove if then == :check_in_at_home {
    plan.is_member(visit.member) and not plan.is_out_of_places(visit.member)
  }

  if then is some(next) { follow(edit plan, next, visit, choices) }
}

// The steps that an answer names are accepted, and then the same attempt is allowed outright.
pub fn remedy_restores_access(take plan: Household, visit: Visit, choices: Choices) -> Bool {
  claim succeeds and result

  (remedy, then) = match plan.watch(visit) {
    :allow(_) => return true
    :verify(warned) => (warned.remedy, warned.then)
    :refuse(refused) => (refused.remedy, refused.then)
  }

  take_way_back(edit plan, visit.as_watched(), remedy, then, choices)
  plan.watch(visit) is :allow(allowed) and allowed.basis != :verified
}

// Someone who's asked to verify can do so, and then watch, just if they're told that they have a
// verified day left. With no limit, that's anyone who has ever joined.
pub fn verifying_restores_access(take plan: Household, visit: Visit) -> Bool {
  claim succeeds and result

  :verify(warned) = plan.watch(visit) else return true
  if (warned.verified_days_left is none) != (plan.policy.verified_days_per_year is none) {
    return false
  }

  should_work = if warned.verified_days_left is some(left) {
    left > 0
  } else {
    plan.has_ever_joined(visit.member)
  }

  // The verification comes from the same clock as the attempt, however wrong that is.
  Visit { date, member, device, today, .. } = visit
  plan.record_verification(Verification { date, member, device, today }) catch _ {
    return not should_work
  }

  should_work and plan.watch(visit) is :allow(_)
}

// Within the wait after a move, the family can go back to the home that it left, and nowhere else.
// After that, no move is accepted until a whole new wait is over.
pub fn can_move_back_once(take plan: Household, away: Move, second: Move, third: Move) -> Bool {
  claim result

  wait = plan.policy.days_between_moves
  former_home = plan.home
  if plan.moved_on is some(last) and days_after(last, away) < wait { return true }
  if not accepts(edit plan, away) { return away.network == former_home }

  moved_on = counted_date(away.date, away.today)
  if days_after(moved_on, second) >= wait { return true }

  is_move_back = second.network == former_home and days_after(moved_on, second) >= 0
  if not accepts(edit plan, second) { return not is_move_back }

  moved_back_on = counted_date(second.date, second.today)
  is_move_back
    and accepts(edit plan, third)
      == (third.network != former_home and days_after(moved_back_on, third) >= wait)
}

fn days_after(date: Date, move: Move) -> Int {
  time.days_between(date, counted_date(move.date, move.today))
}

fn accepts(edit plan: Household, move: Move) -> Bool {
  plan.declare_move(move.network, move.date, move.today) catch _ { return false }
  true
}

// The rest are about a household that has no date after the service's, as `events.replay` claims.

// A viewer's grace period runs from the day that they're warned, whatever the attempt's own date.
// It isn't cut short, and the refusal isn't put off.
pub fn grace_runs_from_today(take plan: Household, visit: Visit, today: Date) -> Bool {
  proved require plan.has_nothing_after(today) and visit.today == today

  claim result

  if plan.warned_on(visit.member, visit.device) is some(date) { return date <= today }

  plan.watch(visit) is :allow(_) or plan.warned_on(visit.member, visit.device) == today
}

// No device stays tied for longer than a check-in today would tie it.
pub proof fn ties_run_out(plan: Household, today: Date, device: DeviceId, date: Date) {
  require plan.has_nothing_after(today)
  require time.days_between(today, date) > plan.policy.tie_days

  claim not plan.is_tied(device, date)
}

// No move has to wait for longer than it would after a move today.
pub fn can_move_again(take plan: Household, today: Date, network: Network, date: Date) {
  proved require plan.has_nothing_after(today) and network != plan.home
  proved require time.days_between(today, date) >= plan.policy.days_between_moves

  claim succeeds

  plan.declare_move(network, date)
}
