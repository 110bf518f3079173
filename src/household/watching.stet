// The answer to an attempt to watch.
part of household

// Answers any attempt by anyone. The attempt also counts as a check-in.
pub fn Household.watch(edit self, attempt: Visit) -> Answer {
  spec visit = attempt.as_watched()

  // A refusal needs a warning that stood before this attempt, and whose grace period has ended.
  claim if result is :refuse(refused) {
    (old self).warned_on(visit.member, visit.device) == refused.warned_on
      and not (old self).is_in_grace(visit.member, visit.device, refused.warned_on, visit.date)
  }

  // Nobody is refused on a device and date that they've verified for.
  claim if @has_verified(visit) { result is not :refuse(_) }

  // A warning is recorded only as it's given, to this viewer, with the whole grace period ahead. A
  // member's is about this device alone.
  claim every person: MemberId, device: DeviceId {
    if @warned_on(person, device) is some(date) {
      (old self).warned_on(person, device) == date
        or (result is :verify(warned)
          and warned.grace_days_left >= @policy.grace_days
          and person == visit.member
          and (device == visit.device or not @is_member(person))
          and date == @latest_date)
    }
  }

  // The days left that an answer gives are the rest of the grace period, or were promised earlier.
  // Either way, they're promised from now on.
  claim if result is :verify(warned) {
    @warned_on(visit.member, visit.device) is some(date)
      and (old self).allows_days(visit, date, warned.grace_days_left)
      and @has_promised(visit.member, visit.device, visit.date, warned.grace_days_left)
  }

  claim @has_promises_after(old self, visit, result)

  claim @has_reached(visit.date)
  claim @adds_nothing_after(old self, visit.date)
  claim identical(@members, old @members)
  claim if result is :verify(Warned { reason, .. }) | :refuse(Refused { reason, .. }) {
    (reason == :not_a_member) == not @is_member(visit.member)
  }

  // Coming home clears the warnings about a device, and a travel day clears this member's.
  claim if result is :allow(Allowed { basis: :home | :second_home, .. }) { @has_come_home(visit) }
  claim if result is :allow(Allowed { basis: :travel_day, .. }) {
    if @warned_on(visit.member, visit.device) is some(date) { date > visit.date }
  }

  // The steps that an answer names are open to the viewer. src/proved.stet shows that they work.
  claim if result is :verify(Warned { remedy, then, .. }) | :refuse(Refused { remedy, then, .. }) {
    @is_way_back(visit, remedy, then)
  }

  // A child whose waiting request could be approved is never told to make another.
  claim @spares_request(visit.member, result)

  // Nobody who has never joined is allowed.
  claim if result is :allow(_) { @has_ever_joined(visit.member) }

  // A member can always watch for free at home, at their second home, and on a tied device.
  claim if (old @members).get(visit.member) is some(member)
      and (visit.network == old @home
        or member.second_home == visit.network
        or (old self).is_tied(visit.device, visit.date)) {
    result is :allow(_) and identical(@travel_dates, old @travel_dates)
  }

  // An answer names a home just when the member is at that home.
  spec basis = if result is :allow(allowed) { some(allowed.basis) } else { none }

  claim (basis == :home) == (@is_member(visit.member) and visit.network == @home)
  claim (basis == :second_home)
    == (@second_home_of(visit.member) == visit.network and visit.network != @home)

  // Only watching at a home ties a device, and only a device that's tied is let in as one.
  claim if basis == :tied_device { (old self).is_tied(visit.device, visit.date) }

  spec is_at_home = basis is some(:home | :second_home)
  spec is_left_untied = is_at_home and (old self).would_stay_untied(visit)

  claim @has_ties_after(old self, visit, is_at_home and not is_left_untied)
  claim if result is :allow(allowed) {
    allowed.tied == if is_left_untied { false } else { none }
  }

  // A verification counts for its own viewer, device and date. Someone who's asked for one stands
  // warned, and isn't asked again once they've passed it.
  claim if basis == :verified { @has_verified(visit) }
  claim if result is :verify(_) {
    @warned_on(visit.member, visit.device) is not none
      and ((old self).warned_on(visit.member, visit.device) is none or not @has_verified(visit))
  }

  claim if result is :verify(warned) {
    warned.verified_days_left == @verified_days_left(visit.member, visit.date)
  }

  // Verifying is no use once the grace period has ended, and it's all that lets in a former member.
  claim if basis is not none and not @is_member(visit.member) { basis == :verified }
  claim if (old self).warned_on(visit.member, visit.device) is some(date)
      and not (old self).is_in_grace(visit.member, visit.device, date, visit.date) {
    result is not :verify(_) and basis != :verified
  }

  // The first travel answer on a date records that date, and takes one day from its member. No
  // other answer takes any, and a recorded date is never forgotten.
  spec is_travel = basis == :travel_day
  spec is_charged = is_travel and not (old self).has_spent(visit.member, visit.date)

  claim every member: MemberId, date: Date {
    @has_spent(member, date)
      == ((old self).has_spent(member, date)
        or (is_travel and member == visit.member and date == visit.date))
  }

  claim every member: MemberId, year: Year {
    (old self).travel_days_left(member, year) - @travel_days_left(member, year)
      == if is_charged and member == visit.member and year == visit.date.year { 1 } else { 0 }
  }

  // A day is spent only under a pass for that date.
  claim if is_charged { (old self).holds_pass(visit.member, visit.date) }

  // A member who has paid for the date, or who has a pass and a day to pay with, needn't verify.
  spec can_pay = (old self).holds_pass(visit.member, visit.date)
    and (old self).travel_days_left(visit.member, visit.date.year) > 0

  claim if @is_member(visit.member)
      and (can_pay or (old self).has_spent(visit.member, visit.date)) {
    basis is not none and basis != :verified
  }

  claim if result is :allow(allowed) {
    allowed.travel_days_left == @travel_days_left(visit.member, visit.date.year)
  }

  watched = attempt.as_watched()
  if @admit(watched) is some(basis) { @allow(watched, basis) } else { @challenge(watched) }
}

// Answers a visit that wasn't admitted.
fn Household.challenge(edit self, visit: Visit) -> Answer {
  proved require not @is_member(visit.member) or visit.network != @home

  claim identical(self, Household { ..old self, warnings: @warnings, promises: @promises })
  claim @has_promises_after(old self, visit, result)
  claim @adds_nothing_after(old self, visit.date)
  claim every addressee: Addressee {
    addressee == @addressee(visit.member, visit.device)
      or @warnings.get(addressee) == (old @warnings).get(addressee)
  }

  claim if result is :allow(allowed) {
    allowed.basis == :verified
      and allowed.tied is none
      and @has_ever_joined(visit.member)
      and allowed.travel_days_left == @travel_days_left(visit.member, visit.date.year)
  }

  claim if result is :verify(Warned { reason, .. }) | :refuse(Refused { reason, .. }) {
    (reason == :not_a_member) == not @is_member(visit.member)
  }

  claim if result is :verify(Warned { remedy, then, .. }) | :refuse(Refused { remedy, then, .. }) {
    @is_way_back(visit, remedy, then)
  }

  claim @spares_request(visit.member, result)

  claim if result is :verify(warned) {
    warned.verified_days_left == @verified_days_left(visit.member, visit.date)
      and @has_promised(visit.member, visit.device, visit.date, warned.grace_days_left)
  }

  claim if (old self).warned_on(visit.member, visit.device) is some(date) {
    identical(@warnings, old @warnings) and match result {
      :refuse(refused) => refused.warned_on == date
        and not (old self).is_in_grace(visit.member, visit.device, date, visit.date)
      :verify(warned) =>
        (old self).allows_days(visit, date, warned.grace_days_left) and not @has_verified(visit)
      :allow(_) => @has_verified(visit)
        and (old self).is_in_grace(visit.member, visit.device, date, visit.date)
    }
  } else {
    result is :verify(warned)
      and warned.grace_days_left >= @policy.grace_days
      and (old self).allows_days(visit, (old self).date_reached(visit.date), warned.grace_days_left)
      and @warnings.get(@addressee(visit.member, visit.device))
        == (old self).date_reached(visit.date)
  }

  reason = @reason(visit)
  remedy = @remedy(visit)
  then = @step_after(remedy, visit)

  Visit { date, member, device, .. } = visit
  earlier_warning = @warned_on(member, device)
  warned_on = earlier_warning else @warn(visit)
  grace_days_left = @grace_days_left(member, device, warned_on, date)
    else return :refuse(Refused { reason, remedy, then, warned_on })

  // A new warning has to be shown, even to someone who has already verified for this date.
  if earlier_warning is not none and @verifications.has(Verified { date, member, device }) {
    return @allow(visit, :verified)
  }

  @promise_grace(member, device, warned_on, @policy.grace_days)
  verified_days_left = @verified_days_left(member, date)
  :verify(Warned { reason, remedy, then, grace_days_left, verified_days_left })
}

fn Household.allow(self, visit: Visit, basis: Basis) -> Answer {
  is_at_home = basis is :home | :second_home
  :allow(Allowed {
    basis,
    travel_days_left: @travel_days_left(visit.member, visit.date.year),
    tied: if is_at_home and @was_left_untied(visit.device) { false } else { none },
  })
}

// Lets a member in on the first basis that applies. The free ones come first.
fn Household.admit(edit self, visit: Visit) -> Basis? {
  if @check_in(visit) {
    return if visit.network == @home { :home } else { :second_home }
  }

  if not @is_member(visit.member) { return none }
  if @is_tied(visit.device, visit.date) { return :tied_device }
  if not @spend_travel_day(visit.member, visit.date) { return none }

  @clear_warning_on_travel_day(visit)
  :travel_day
}

// Says why a visit wasn't admitted.
fn Household.reason(self, visit: Visit) -> Reason {
  if not @is_member(visit.member) { return :not_a_member }

  if @has_pass(visit.member, visit.date) { :no_travel_days } else { :away_from_home }
}
