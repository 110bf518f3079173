// Warnings, and the grace periods that they start.
part of household

// Whom a warning is for. A member is warned about each device. Anyone else is warned once, with no
// device, so that changing devices doesn't win them a new grace period.
pub data Addressee { person: MemberId, device: DeviceId? }

fn Household.addressee(self, person: MemberId, device: DeviceId) -> Addressee {
  Addressee { person, device: if @is_member(person) { device } else { none } }
}

// Returns the date of the warning that stands against this person on this device.
pub fn Household.warned_on(self, person: MemberId, device: DeviceId) -> Date? {
  date = try @warnings.get(@addressee(person, device))

  // The device wasn't tied when a member was warned. If its tie now reaches that date, it has been
  // home since, and the member is owed a new warning.
  if @is_member(person) and @is_tied(device, date) { none } else { date }
}

spec fn Household.has_same_warnings(self, before: Household) -> Bool {
  every person: MemberId, device: DeviceId {
    @warned_on(person, device) == before.warned_on(person, device)
  }
}

spec fn Household.would_clear(self, addressee: Addressee, device: DeviceId, on: Date) -> Bool {
  addressee.device == device
    and @is_member(addressee.person)
    and @warnings.get(addressee) is some(date)
    and time.days_between(on, date) <= @policy.tie_days
}

// Drops the members' warnings about this device that a tie from this check-in would reach.
fn Household.clear_warnings(edit self, device: DeviceId, checked_in_on: Date) {
  claim identical(self, Household { ..old self, warnings: @warnings })
  claim every addressee: Addressee {
    @warnings.get(addressee)
      == if (old self).would_clear(addressee, device, checked_in_on) {
        none
      } else {
        (old @warnings).get(addressee)
      }
  }

  for person, _ in @members {
    invariant identical(self, Household { ..old self, warnings: @warnings })
    invariant every addressee: Addressee {
      @warnings.get(addressee)
        == if (old self).would_clear(addressee, device, checked_in_on)
            and not _rest.has(addressee.person) {
              none
            } else {
              (old @warnings).get(addressee)
            }
    }

    addressee = Addressee { person, device }
    if @warnings.get(addressee) is some(date)
        and time.days_between(checked_in_on, date) <= @policy.tie_days {
      @warnings.swap_remove(addressee)
    }
  }
}

// A member who answers a warning with a pass is owed a new warning when that runs out.
fn Household.lift_warning(edit self, visit: Visit) {
  claim identical(self, Household { ..old self, warnings: @warnings })
  claim every addressee, date in @warnings {
    (old @warnings).get(addressee) == date
      and (addressee != @addressee(visit.member, visit.device) or date > visit.date)
  }

  addressee = @addressee(visit.member, visit.device)
  if @warnings.get(addressee) is some(date) and date <= visit.date {
    @warnings.swap_remove(addressee)
  }
}

// Someone who joins or leaves is owed a new warning. An old one that came back into force would cut
// short the grace period that they were last told of.
fn Household.forget_warnings(edit self, person: MemberId) {
  claim identical(self, Household { ..old self, warnings: @warnings })
  claim every addressee: Addressee {
    @warnings.get(addressee)
      == if addressee.person == person { none } else { (old @warnings).get(addressee) }
  }

  @warnings.retain((addressee, _) => addressee.person != person)
}

// Clears every warning, so that everyone is owed a new one. Call it after replaying a log whose
// policy or events were altered, since that can give warnings that nobody was shown.
pub fn Household.reset_warnings(edit self) {
  claim @warnings.is_empty()

  // Nothing else changes, so days that were told of stay.
  claim identical(self, Household { ..old self, warnings: @warnings })

  @warnings = Map()
}

pub spec fn Household.differs_only_in_policy(self, before: Household) -> Bool {
  identical(self, Household { ..before, policy: @policy })
}

// Gives everyone a new grace period, which also counts from the warnings that already stand. A
// shorter one takes back no day that a viewer has been told of or has verified for on a device.
pub fn Household.set_grace_days(edit self, grace_days: Size) fails Rejection {
  // Policy's own check on its limit never has to stop the program.
  claim never panics
  claim fails == ((old @policy).verified_days_per_year is some(limit) and grace_days >= limit)

  // Nothing else changes: no tie, place, travel day, verified day, warning or promise.
  claim if succeeds {
    identical(self, Household { ..old self, policy: Policy { ..old @policy, grace_days } })
  }

  if @policy.verified_days_per_year is some(limit) and grace_days >= limit {
    fail Rejection.grace_too_long
  }

  @policy = Policy { ..@policy, grace_days }
}

// Returns none once the grace period has ended. An attempt that's dated before the warning is
// late, so it isn't told of more days than the warning gave.
fn Household.grace_days_left(
  self,
  person: MemberId,
  device: DeviceId,
  warned_on: Date,
  date: Date,
) -> Int? {
  days_left = @grace_period(person, device, warned_on) - max(time.days_between(warned_on, date), 0)
  if days_left >= 0 { return days_left }

  // A verification that an earlier release saved has no promise to keep its date.
  if @verifications.has(Verified { date, member: person, device }) { 0 } else { none }
}
