// Who stands warned, and what clears a warning. grace.stet counts the days that follow one.
part of household

// Whom a warning is for. A member is warned about each device. Anyone else is warned once, with no
// device, so that changing devices doesn't win them a new grace period.
pub data Addressee { person: MemberId, device: DeviceId? }

fn Household.addressee(self, person: MemberId, device: DeviceId) -> Addressee {
  Addressee { person, device: if @is_member(person) { device } else { none } }
}

// Returns the date of the warning that stands against this person on this device.
pub fn Household.warned_on(self, person: MemberId, device: DeviceId) -> Date? {
  date = try @warnings.get(@addressee(person, device))

  // The device wasn't tied when a member was warned. If its tie now reaches that date, it has been
  // home since, and the member is owed a new warning.
  if @is_member(person) and @is_tied(device, date) { none } else { date }
}

// Records a new warning for this viewer, and returns its date.
fn Household.warn(edit self, visit: Visit) -> Date {
  date = @date_reached(visit.date)
  @warnings[@addressee(visit.member, visit.device)] = date
  date
}

spec fn Household.has_same_warnings(self, before: Household) -> Bool {
  every person: MemberId, device: DeviceId {
    @warned_on(person, device) == before.warned_on(person, device)
  }
}

spec fn Household.would_clear(self, addressee: Addressee, device: DeviceId, on: Date) -> Bool {
  addressee.device == device
    and @is_member(addressee.person)
    and @warnings.get(addressee) is some(date)
    and time.days_between(on, date) <= @policy.tie_days
}

// Drops the members' warnings about this device that a tie from this check-in would reach.
fn Household.clear_warnings(edit self, device: DeviceId, checked_in_on: Date) {
  claim identical(self, Household { ..old self, warnings: @warnings })
  claim every addressee: Addressee {
    @warnings.get(addressee)
      == if (old self).would_clear(addressee, device, checked_in_on) {
        none
      } else {
        (old @warnings).get(addressee)
      }
  }

  for person, _ in @members {
    invariant identical(self, Household { ..old self, warnings: @warnings })
    invariant every addressee: Addressee {
      @warnings.get(addressee)
        == if (old self).would_clear(addressee, device, checked_in_on)
            and not _rest.has(addressee.person) {
              none
            } else {
              (old @warnings).get(addressee)
            }
    }

    addressee = Addressee { person, device }
    if @warnings.get(addressee) is some(date)
        and time.days_between(checked_in_on, date) <= @policy.tie_days {
      @warnings.swap_remove(addressee)
    }
  }
}

// A member who answers a warning with a pass is owed a new warning when that runs out.
fn Household.lift_warning(edit self, visit: Visit) {
  claim identical(self, Household { ..old self, warnings: @warnings })
  claim every addressee, date in @warnings {
    (old @warnings).get(addressee) == date
      and (addressee != @addressee(visit.member, visit.device) or date > visit.date)
  }

  addressee = @addressee(visit.member, visit.device)
  if @warnings.get(addressee) is some(date) and date <= visit.date {
    @warnings.swap_remove(addressee)
  }
}

// Someone who joins or leaves is owed a new warning. An old one that came back into force would cut
// short the grace period that they were last told of.
fn Household.forget_warnings(edit self, person: MemberId) {
  claim identical(self, Household { ..old self, warnings: @warnings })
  claim every addressee: Addressee {
    @warnings.get(addressee)
      == if addressee.person == person { none } else { (old @warnings).get(addressee) }
  }

  @warnings.retain((addressee, _) => addressee.person != person)
}

// Clears every warning, so that everyone is owed a new one. Call it after replaying a log whose
// policy or events were altered, since that can give warnings that nobody was shown.
pub fn Household.reset_warnings(edit self) {
  claim @warnings.is_empty()

  // Nothing else changes, so days that were told of stay.
  claim identical(self, Household { ..old self, warnings: @warnings })

  @warnings = Map()
}
