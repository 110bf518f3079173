// A household's calls as data, for a service that queues or logs them.

pub module

import json { Json }
import time { Date }
import ./answers { Allowed, Answer }
import ./household { Household, Pass, Place, Role, Verification, Visit, counted_date, verified_on }
import ./names { DeviceId, MemberId, Network }
import ./policy { Policy }
import ./rejections { Rejection }

part events/dates
part events/grace
part events/passes
part events/promises
part events/second_homes
part events/ties
part events/verifications
part events/warnings

pub type Event =
  | watch(Visit)
  | check_in(Visit)
  | list_devices(OnDate)
  | release_device(OneDevice)
  | invite(Invite)
  | accept_invitation(MemberOnDate)
  | remove_member(OneMember)
  | issue_pass(IssuePass)
  | request_second_home(SecondHome)
  | approve_second_home(SecondHome)
  | drop_second_home(SecondHome)
  | declare_move(Move)
  | record_verification(Verification)
  | set_grace_days(GracePeriod)
  | reset_warnings(Everyone)

pub Event is Json { tag = :member("event") }

// Every event may have `today`, the service's own date as it handles the event. It's ignored in a
// listing, and in an event that has no `date`.
pub data OnDate { date: Date, today: Date? = none }
pub data OneMember { member: MemberId, today: Date? = none }
pub data OneDevice { device: DeviceId, today: Date? = none }
pub data MemberOnDate { date: Date, member: MemberId, today: Date? = none }
pub data Invite { date: Date, member: MemberId, role: Role, today: Date? = none }
pub data IssuePass { member: MemberId, from: Date, through: Date, today: Date? = none }
pub data SecondHome { member: MemberId, network: Network, today: Date? = none }
pub data Move { date: Date, network: Network, today: Date? = none }
pub data GracePeriod { grace_days: Size, today: Date? = none }
pub data Everyone { today: Date? = none }

pub type Outcome =
  | answered(Answer)
  | checked_in(is_at_home: Bool)
  | checked_in_untied  // At a home, but with no place for the device.
  | devices(tied: List<DeviceId>, places: List<Place>?)
  | done
  | rejected(Rejection)

pub fn apply(edit plan: Household, event: Event) -> Outcome {
  claim changes_only_grace(old plan, event, result, plan)
  claim cuts_no_tie_short(old plan, event, result, plan)

  // What one event does, for each of the rules that `replay` claims of a whole log.
  claim stays_in_the_present(old plan, event, plan)
  claim keeps_date(old plan, event, result, plan)
  claim keeps_warnings(old plan, event, result, plan)
  claim keeps_promises(old plan, event, result, plan)
  claim keeps_passes(old plan, event, result, plan)
  claim keeps_second_homes(old plan, event, result, plan)
  claim keeps_ties(old plan, event, result, plan)
  claim keeps_verifications(old plan, event, result, plan)

  match event {
    :watch(visit) => return :answered(plan.watch(visit))
    :check_in(visit) => {
      if not plan.check_in(visit) { return :checked_in(false) }
      return if plan.was_left_untied(visit.device) { :checked_in_untied } else { :checked_in(true) }
    }
    :list_devices(on) => return :devices(plan.tied_devices(on.date), plan.places())
    :release_device(released) => plan.release_device(released.device)
    :invite(invite) => plan.invite(invite.member, invite.role, invite.date, invite.today)
    :accept_invitation(reply) => plan.accept_invitation(reply.member, reply.date, reply.today)
    :remove_member(leaver) => plan.remove_member(leaver.member)
    :issue_pass(IssuePass { member, from, through, .. }) =>
      plan.issue_pass(member, Pass { from, through })
    :request_second_home(home) => plan.request_second_home(home.member, home.network)
    :approve_second_home(home) => plan.approve_second_home(home.member, home.network)
    :drop_second_home(home) => plan.drop_second_home(home.member, home.network)
    :declare_move(move) => plan.declare_move(move.network, move.date, move.today)
    :record_verification(verification) => plan.record_verification(verification)
    :set_grace_days(period) => plan.set_grace_days(period.grace_days)
    :reset_warnings(_) => plan.reset_warnings()
  } catch rejection {
    return :rejected(rejection)
  }

  :done
}

// Applies each event in turn. Given a new household and its log, this rebuilds it. If the policy or
// an event has been altered, end the log with `reset_warnings`.
pub fn replay(edit plan: Household, history: [Event]) -> List<Outcome> {
  spec starts_unwarned = (old plan).warnings.is_empty()
  spec starts_untied = (old plan).ties.is_empty()
  spec starts_without_travel = (old plan).passes.is_empty() and (old plan).travel_dates.is_empty()
  spec starts_with_one_home = every person: MemberId { (old plan).second_home_of(person) is none }

  claim result.size == history.size

  // The last grace period that was accepted is in force, and the rest of the policy is as it was.
  claim plan.policy.grace_days == grace_days_at(history, history.size, (old plan).policy)
  claim is_same_but_for_grace((old plan).policy, plan.policy)

  // If the service dates every event, the household never gets ahead of it.
  claim every day: Date {
    if (old plan).has_nothing_after(day)
        and every at in 0..history.size { is_handled_by(history[at], day) } {
      plan.has_nothing_after(day)
    }
  }

  // Every refusal comes after a standing warning and its grace, whatever order the dates come in.
  claim if starts_unwarned {
    every at in 0..history.size { follows_a_warning(history, result, at, (old plan).policy) }
  }

  // Nobody is refused within the days that they were told were left, or through a date that
  // they've verified for, whatever the household's past.
  claim every at in 0..history.size { breaks_no_promise(history, result, at) }

  // A second home is recognized from its approval to its end, and at no other time.
  claim if starts_with_one_home {
    every at in 0..history.size { follows_approvals(history, result, at) }
  }

  // Every travel day is under a pass that was issued earlier, to that member and for that date.
  claim if starts_without_travel {
    every at in 0..history.size { follows_a_pass(history, result, at) }
  }

  // A device plays as tied only if it has been tied at a home since it was last released.
  claim if starts_untied {
    every at in 0..history.size { follows_a_tie(history, result, at) }
  }

  // No accepted verification is forgotten, so each counts toward its year's limit.
  claim every at in 0..history.size { has_on_record(plan, history[at], result[at]) }

  var outcomes = List<Outcome>()
  for done, event in history {
    invariant outcomes.size == done and is_same_but_for_grace((old plan).policy, plan.policy)
    invariant plan.policy.grace_days == grace_days_at(history, done, (old plan).policy)

    // Each rule has an invariant that ties the household to the log, and one for the claim so far.
    invariant has_reached_all(plan, history, outcomes)
    invariant if starts_unwarned {
      has_logged_warnings(plan, history, outcomes, (old plan).policy)
    }

    // So far, refusals have followed warnings.
    invariant if starts_unwarned {
      every at in 0..done { follows_a_warning(history, outcomes, at, (old plan).policy) }
    }

    invariant every at in 0..done { can_keep_promise(plan, history[at], outcomes[at]) }

    // So far, promises have been kept.
    invariant every at in 0..done { breaks_no_promise(history, outcomes, at) }

    invariant if starts_with_one_home { has_logged_approvals(plan, history, outcomes) }

    // So far, second homes have followed approvals.
    invariant if starts_with_one_home {
      every at in 0..done { follows_approvals(history, outcomes, at) }
    }

    invariant if starts_without_travel { has_logged_passes(plan, history, outcomes) }

    // So far, travel days have followed passes.
    invariant if starts_without_travel {
      every at in 0..done { follows_a_pass(history, outcomes, at) }
    }

    invariant if starts_untied { has_logged_ties(plan, history, outcomes) }

    // So far, tied devices have been home.
    invariant if starts_untied {
      every at in 0..done { follows_a_tie(history, outcomes, at) }
    }

    outcomes.push(apply(edit plan, event))
  }

  outcomes
}
