// The answer to an attempt to watch.
part of household

// Answers any attempt by anyone. The attempt also counts as a check-in.
pub fn Household.watch(edit self, visit: Visit) -> Answer {
  // A refusal needs a warning that stood before this attempt, and whose grace period has ended.
  claim if result is :refuse(refused) {
    (old self).warned_on(visit.member, visit.device) == refused.warned_on
      and time.days_between(refused.warned_on, visit.date) > @policy.grace_days
  }

  // A member can always watch at home, and on a tied device.
  claim if @is_member(visit.member)
      and (visit.network == @home or (old self).is_tied(visit.device, visit.date)) {
    result is :allow(_)
  }

  if @admit(visit) is some(basis) { return :allow(Allowed { basis }) }

  warned_on = @warn(visit)
  reason = @reason(visit)
  remedy = @remedy(visit)
  grace_days_left = @grace_days_left(warned_on, visit.date)
    else return :refuse(Refused { reason, remedy, warned_on })

  :verify(Warned { reason, remedy, grace_days_left })
}

// Lets a member in on the first basis that applies.
fn Household.admit(edit self, visit: Visit) -> Basis? {
  if not @is_member(visit.member) { return none }
  if @check_in(visit) { return :home }
  if @is_tied(visit.device, visit.date) { return :tied_device }

  none
}

// Says why a visit wasn't admitted.
fn Household.reason(self, visit: Visit) -> Reason {
  if not @is_member(visit.member) { return :not_a_member }

  :away_from_home
}

// Returns the simplest of the steps that would get this visit admitted.
fn Household.remedy(self, visit: Visit) -> Remedy {
  if not @is_member(visit.member) {
    if @obstacle_to_joining(visit.member, visit.date) is none { return :accept_invitation }
    return if @is_full() { :get_own_plan } else { :ask_for_invitation }
  }

  :check_in_at_home
}
