// Who stands warned, and what clears a warning. grace.stet counts the days that follow one.
//
// What happens                   Which warnings it clears
// a device checks in at a home   Every member's about that device, up to the end of its tie days.
// a travel day is used           That member's about that device, up to that date.
// someone joins or leaves        All of that person's.
// the service resets them        All.
part of household

// Whom a warning is for. A member is warned about each device. Anyone else is warned once, with no
// device, so that changing devices doesn't win them a new grace period.
pub data Addressee { person: MemberId, device: DeviceId? }

fn Household.addressee(self, person: MemberId, device: DeviceId) -> Addressee {
  Addressee { person, device: if @is_member(person) { device } else { none } }
}

// Returns the date of the warning that stands against this person on this device.
pub fn Household.warned_on(self, person: MemberId, device: DeviceId) -> Date? {
  date = try @warnings.get(@addressee(person, device))

  // The device wasn't tied when a member was warned, so a tie that reaches that date is the record
  // of a check-in that has cleared the warning since.
  if @is_member(person) and @is_tied(device, date) { none } else { date }
}

// Records a new warning for this viewer, and returns its date.
fn Household.warn(edit self, visit: Visit) -> Date {
  date = @date_reached(visit.date)
  @warnings[@addressee(visit.member, visit.device)] = date
  date
}

// Sees that the members' warnings which this check-in at a home reaches stay cleared. A device's
// Tie is record enough for `warned_on`, so they're dropped only once it has none. Dropping them
// sooner would take a search of the members on every visit, and existing saves would still hold
// them.
fn Household.clear_warnings_on_check_in(edit self, device: DeviceId, checked_in_on: Date) {
  claim identical(self, Household { ..old self, warnings: @warnings })
  claim if @ties.has(device) { identical(self, old self) }
  claim @adds_nothing_after(old self, checked_in_on)
  claim every addressee: Addressee {
    @warnings.get(addressee)
      == if not @ties.has(device) and (old self).would_clear(addressee, device, checked_in_on) {
        none
      } else {
        (old @warnings).get(addressee)
      }
  }

  if @ties.has(device) { return }

  for person, _ in @members {
    invariant identical(self, Household { ..old self, warnings: @warnings })
    invariant every addressee: Addressee {
      @warnings.get(addressee)
        == if (old self).would_clear(addressee, device, checked_in_on)
            and not _rest.has(addressee.person) {
              none
            } else {
              (old @warnings).get(addressee)
            }
    }

    addressee = Addressee { person, device }
    if @warnings.get(addressee) is some(date)
        and time.days_between(checked_in_on, date) <= @policy.tie_days {
      @warnings.swap_remove(addressee)
    }
  }
}

// A member who answers a warning with a pass is owed a new warning when that runs out.
fn Household.clear_warning_on_travel_day(edit self, visit: Visit) {
  claim identical(self, Household { ..old self, warnings: @warnings })
  claim every addressee, date in @warnings {
    (old @warnings).get(addressee) == date
      and (addressee != @addressee(visit.member, visit.device) or date > visit.date)
  }

  addressee = @addressee(visit.member, visit.device)
  if @warnings.get(addressee) is some(date) and date <= visit.date {
    @warnings.swap_remove(addressee)
  }
}

// Someone who joins or leaves is owed a new warning. An old one that came back into force would cut
// short the grace period that they were last told of.
fn Household.clear_warnings_on_joining_or_leaving(edit self, person: MemberId) {
  claim identical(self, Household { ..old self, warnings: @warnings })
  claim every addressee: Addressee {
    @warnings.get(addressee)
      == if addressee.person == person { none } else { (old @warnings).get(addressee) }
  }

  @warnings.retain((addressee, _) => addressee.person != person)
}

// Clears every warning, so that everyone is owed a new one. Call it after replaying a log whose
// policy or events were altered, since that can give warnings that nobody was shown.
pub fn Household.reset_warnings(edit self) {
  claim @warnings.is_empty()

  // Nothing else changes, so days that were told of stay.
  claim identical(self, Household { ..old self, warnings: @warnings })

  @warnings = Map()
}

// The rest is for claims.

spec fn Household.has_same_warnings(self, before: Household) -> Bool {
  every person: MemberId, device: DeviceId {
    @warned_on(person, device) == before.warned_on(person, device)
  }
}

spec fn Household.would_clear(self, addressee: Addressee, device: DeviceId, on: Date) -> Bool {
  addressee.device == device
    and @is_member(addressee.person)
    and @warnings.get(addressee) is some(date)
    and time.days_between(on, date) <= @policy.tie_days
}
