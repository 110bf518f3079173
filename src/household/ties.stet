// A device belongs to the household for a while after a member uses it at home.
part of household

pub data Tie {
  home: Network,
  checked_in_on: Date,
  holder: MemberId? = none,  // Whose place the device holds, if there's a limit.
}

// Returns the devices that still belong to the household, in the order that they were first tied.
// One that was released starts again.
pub fn Household.tied_devices(self, date: Date) -> List<DeviceId> {
  claim every device: DeviceId { result.has(device) == @is_tied(device, date) }

  @ties.keys().filter(device => @is_tied(device, date))
}

pub fn Household.is_tied(self, device: DeviceId, date: Date) -> Bool {
  @ties.get(device) is some(tie) and time.days_between(tie.checked_in_on, date) <= @policy.tie_days
}

fn Household.is_at_home(self, visit: Visit) -> Bool {
  member = @members.get(visit.member) else return false
  visit.network == @home or member.second_home == visit.network
}

// True if no member stands warned about the visit's device on any of the tie days that follow it.
pub spec fn Household.has_come_home(self, visit: Visit) -> Bool {
  every person: MemberId {
    if @is_member(person) and @warned_on(person, visit.device) is some(date) {
      not @would_tie(visit, visit.device, date)
    }
  }
}

pub spec fn Household.would_tie(self, visit: Visit, device: DeviceId, date: Date) -> Bool {
  device == visit.device and time.days_between(visit.date, date) <= @policy.tie_days
}

// What a visit does to the ties. It ties its own device for `tie_days`, or none at all, and never
// shortens a tie, even if it arrives late. A device keeps its place, unless a new one needs it.
pub spec fn Household.has_ties_after(
  self,
  before: Household,
  visit: Visit,
  is_tying: Bool,
) -> Bool {
  (every device: DeviceId, date: Date {
    @is_tied(device, date)
      == ((before.is_tied(device, date) and @ties.has(device))
        or (is_tying and @would_tie(visit, device, date)))
  })
    and (every device: DeviceId {
      if @ties.has(device) {
        before.ties.has(device) or (is_tying and device == visit.device)
      }
    })
    and (every device, tie in before.ties {
      if @ties.get(device) is some(now) {
        now.holder == tie.holder
      } else {
        is_tying
          and not before.ties.has(visit.device)
          and before.is_out_of_places(visit.member)
          and before.is_first_to_go(device, visit.member, visit.date)
      }
    })
    and (if is_tying
        and not before.ties.has(visit.device)
        and @policy.devices_per_member is not none {
          @holds_place(visit.device, visit.member)
        } else {
          true
        })
}

// Returns true if the member is at one of their homes, and then ties the device to it. If there's a
// limit and they have no place for it, it stays untied, and so is missing from `ties`. Either way,
// it clears the members' warnings about the device.
pub fn Household.check_in(edit self, visit: Visit) -> Bool {
  spec counted = Visit { ..visit, date: counted_date(visit.date, visit.today) }

  claim result
    == (@is_member(visit.member)
      and (visit.network == @home or @second_home_of(visit.member) == visit.network))
  claim identical(self, Household {
    ..old self,
    ties: @ties,
    warnings: @warnings,
    home_seen_on: @home_seen_on,
    latest_date: @latest_date,
    first_date: @first_date,
  })

  spec is_tying = result and not (old self).would_stay_untied(counted)

  claim if result {
    @is_tied(visit.device, counted.date) == is_tying and @ties.has(visit.device) == is_tying
  } else {
    identical(self, Household { ..old self, latest_date: @latest_date, first_date: @first_date })
  }

  claim @has_reached(counted.date)
  claim @adds_nothing_after(old self, counted.date)
  claim if result { @has_come_home(counted) }

  claim @has_ties_after(old self, counted, is_tying)

  // Whether or not the device is tied or replaces another, it clears no other warning.
  claim every person: MemberId, device: DeviceId {
    if (old self).warned_on(person, device) is some(date) {
      @warned_on(person, device) == date
        or (result and @is_member(person) and @would_tie(counted, device, date))
    }
  }

  date = counted_date(visit.date, visit.today)
  @note_date(date)
  if not @is_at_home(visit) { return false }

  if visit.network == @home { @home_seen_on = max(@home_seen_on else date, date) }

  @tie_if_there_is_room(visit, date)
  @clear_warnings_on_check_in(visit.device, date)
  true
}

// Ties the device to the home that it's at, or renews its tie, as of this date.
fn Household.tie_if_there_is_room(edit self, visit: Visit, date: Date) {
  proved require @is_member(visit.member)

  spec counted = Visit { ..visit, date }
  spec is_tying = not (old self).would_stay_untied(counted)

  claim identical(self, Household { ..old self, ties: @ties, warnings: @warnings })
  claim @is_tied(visit.device, date) == is_tying and @ties.has(visit.device) == is_tying
  claim @has_ties_after(old self, counted, is_tying)
  claim @adds_nothing_after(old self, date)

  // The tie clears just the warnings that it reaches, even if it replaces another device's.
  claim every addressee, day in @warnings { (old @warnings).get(addressee) == day }
  claim every person: MemberId, device: DeviceId {
    if (old self).warned_on(person, device) is some(day)
        and not (is_tying and @is_member(person) and @would_tie(counted, device, day)) {
      @warned_on(person, device) == day
    } else {
      @warned_on(person, device) is none
    }
  }

  if @ties.get(visit.device) is some(tie) {
    is_late = time.days_between(tie.checked_in_on, date) < 0
    if not is_late {
      @ties[visit.device] = Tie { ..tie, home: visit.network, checked_in_on: date }
    }
  } else if @make_room(visit.member, date) {
    holder: MemberId? = if @policy.devices_per_member is none { none } else { visit.member }
    @ties[visit.device] = Tie { home: visit.network, checked_in_on: date, holder }
  }
}

// For a device that has just been used at a home, true if there was no place for it.
internal fn Household.was_left_untied(self, device: DeviceId) -> Bool {
  @policy.devices_per_member is not none and not @ties.has(device)
}

// Unties a device, such as one that has been sold, until it's tied again at a home.
pub fn Household.release_device(edit self, device: DeviceId) fails Rejection {
  claim succeeds == (old @ties).has(device)
  claim not @ties.has(device)
  claim every other: DeviceId {
    other == device or @ties.get(other) == (old @ties).get(other)
  }

  claim @has_same_warnings(old self)
  claim identical(self, Household {
    ..old self,
    ties: @ties,
    warnings: @warnings,
    latest_date: @latest_date,
  })

  claim every person: MemberId {
    if (old self).holds_place(device, person) { not @is_out_of_places(person) }
  }

  if not @ties.has(device) { fail Rejection.unknown_device }

  @latest_date = @latest_known_date()  // This tie may be the only record of it.
  @release(device)
}

// This is the only way that a Tie is removed. What its check-in cleared stays cleared.
fn Household.release(edit self, device: DeviceId) {
  proved require @ties.has(device)

  claim identical(self, Household { ..old self, ties: @ties, warnings: @warnings })
  claim every other: DeviceId {
    @ties.get(other) == if other == device { none } else { (old @ties).get(other) }
  }

  claim every person: MemberId {
    if (old self).holds_place(device, person) { not @is_out_of_places(person) }
  }

  claim @has_same_warnings(old self)
  claim every addressee, date in @warnings { (old @warnings).get(addressee) == date }

  checked_in_on = @ties[device].checked_in_on
  @ties.retain((other, _) => other != device)
  @clear_warnings_on_check_in(device, checked_in_on)
}
