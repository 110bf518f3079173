// After a `verify` answer, the service checks who is watching, such as with a one-time code.
part of household

pub data Verification { date: Date, member: MemberId, device: DeviceId, today: Date? = none }

// What's kept of a verification. It has no `today`, so that a watch finds it whenever it arrived.
data Verified { date: Date, member: MemberId, device: DeviceId }

// The date that a verification counts as.
internal spec fn verified_on(verification: Verification) -> Date {
  verification.today else verification.date
}

pub spec fn Household.has_verified(self, visit: Visit) -> Bool {
  @verifications.has(Verified { date: visit.date, member: visit.member, device: visit.device })
}

// True if a verification of this person's was accepted for this date, on any device.
pub spec fn Household.has_verified_on(self, person: MemberId, date: Date) -> Bool {
  any passed in @verifications { passed.member == person and passed.date == date }
}

fn Household.has_used_day(self, person: MemberId, date: Date) -> Bool {
  @verified_dates.get((person, date.year)) is some(dates) and dates.has(date)
}

fn Household.verified_days_used(self, person: MemberId, year: Year) -> Size {
  @verified_dates.get((person, year))?.size else 0
}

// Returns none if there's no limit. This date isn't counted against them, since verifying on it
// again is free.
fn Household.verified_days_left(self, person: MemberId, date: Date) -> Int? {
  spec other_dates = if @verified_dates.get((person, date.year)) is some(dates) {
    dates.keys().count(other => other != date)
  } else {
    0
  }

  claim match @policy.verified_days_per_year {
    none => result is none
    some(limit) => result == if @has_ever_joined(person) { limit - other_dates } else { 0 }
  }

  limit = try @policy.verified_days_per_year
  if not @has_ever_joined(person) { return 0 }

  used = @verified_days_used(person, date.year)
  limit - if @has_used_day(person, date) { used - 1 } else { used }
}

// Records that the viewer passed the service's check, which lets them watch on that device for
// that date. It doesn't extend the grace period, but keeps it from being cut to end before then. A
// removed member may use their grace period in this way too, but a stranger may not.
pub fn Household.record_verification(edit self, verification: Verification) fails Rejection {
  spec day = verified_on(verification)
  spec person = verification.member

  // Verifying is open for the whole grace period to anyone who has ever joined, while they have a
  // verified day for it.
  spec is_in_grace = (old self).warned_on(person, verification.device) is some(date)
    and (old self).is_in_grace(person, verification.device, date, day)
  spec is_new_day = not (old self).has_used_day(person, day)
  spec is_over_limit = (old @policy).verified_days_per_year is some(limit)
    and is_new_day
    and (old self).verified_days_used(person, day.year) >= limit

  claim succeeds == (is_in_grace and (old self).has_ever_joined(person) and not is_over_limit)
  claim if succeeds { @has_reached(day) }
  claim @adds_nothing_after(old self, day)
  claim identical(self, Household {
    ..old self,
    promises: @promises,
    verifications: @verifications,
    verified_dates: @verified_dates,
    latest_date: @latest_date,
    first_date: @first_date,
  })

  spec passed = Verified { date: day, member: person, device: verification.device }

  claim every other: Verified {
    @verifications.has(other) == ((old @verifications).has(other) or (succeeds and other == passed))
  }

  // It promises grace through its own date, to that person on that device, and takes none back.
  claim every other: MemberId, screen: DeviceId, on: Date, days: Int {
    @has_promised(other, screen, on, days)
      == ((old self).has_promised(other, screen, on, days)
        or (succeeds
          and other == person
          and screen == verification.device
          and time.days_between(day, on) + days <= 0))
  }

  // Under a limit, the first verification on a date uses one of its person's days. No other does.
  spec is_counted = succeeds and (old @policy).verified_days_per_year is not none

  claim every other: MemberId, on: Date {
    @has_used_day(other, on)
      == ((old self).has_used_day(other, on) or (is_counted and other == person and on == day))
  }

  claim every other: MemberId, year: Year {
    @verified_days_used(other, year) - (old self).verified_days_used(other, year)
      == if is_counted and is_new_day and other == person and year == day.year { 1 } else { 0 }
  }

  Verification { member, device, .. } = verification
  date = verification.today else verification.date  // As with the watch that asked for it.
  if not @has_ever_joined(member) { fail Rejection.not_a_member }

  warned_on = @warned_on(member, device) else fail Rejection.nothing_to_verify
  if @grace_days_left(member, device, warned_on, date) is none { fail Rejection.grace_has_ended }

  days_left = @verified_days_left(member, date)
  if days_left == 0 { fail Rejection.no_verified_days }

  @note_date(date)
  if days_left is not none {
    @verified_dates.get_or_insert((member, date.year), Set()).add(date)
  }

  @verifications.add(Verified { date, member, device })
  @promise_grace(member, device, date, 0)
}

// Nobody has verified on more dates in a year than the policy allows.
pub proof fn verifying_has_an_end(plan: Household, person: MemberId, year: Year, dates: Set<Date>) {
  require every date in dates { date.year == year and plan.has_verified_on(person, date) }

  claim if plan.policy.verified_days_per_year is some(limit) { dates.size <= limit }

  if plan.policy.verified_days_per_year is not none
      and plan.verified_dates.get((person, year)) is some(used) {
    pigeonhole(dates.keys(), date => date, used.keys())
  }
}
