// A device belongs to the household for a while after a member uses it at home.
part of household

pub data Tie {
  home: Network,
  checked_in_on: Date,
  holder: MemberId? = none,  // Whose place the device holds, if there's a limit.
}

// Returns the devices that still belong to the household, in the order that they were first tied.
// One that was released starts again.
pub fn Household.tied_devices(self, date: Date) -> List<DeviceId> {
  claim every device: DeviceId { result.has(device) == @is_tied(device, date) }

  @ties.keys().filter(device => @is_tied(device, date))
}

pub fn Household.is_tied(self, device: DeviceId, date: Date) -> Bool {
  @ties.get(device) is some(tie) and time.days_between(tie.checked_in_on, date) <= @policy.tie_days
}

fn Household.is_at_home(self, visit: Visit) -> Bool {
  member = @members.get(visit.member) else return false
  visit.network == @home or member.second_home == visit.network
}

// True if the visit's device is tied for all the tie days that follow it.
pub spec fn Household.has_come_home(self, visit: Visit) -> Bool {
  @ties.get(visit.device) is some(tie) and time.days_between(visit.date, tie.checked_in_on) >= 0
}

pub spec fn Household.would_tie(self, visit: Visit, device: DeviceId, date: Date) -> Bool {
  device == visit.device and time.days_between(visit.date, date) <= @policy.tie_days
}

// Returns true if the member is at one of their homes, and then ties the device to it. If there's a
// limit and they have no place for it, it stays untied, and so is missing from `ties`.
pub fn Household.check_in(edit self, visit: Visit) -> Bool {
  spec counted = Visit { ..visit, date: counted_date(visit.date, visit.today) }

  claim result
    == (@is_member(visit.member)
      and (visit.network == @home or @second_home_of(visit.member) == visit.network))
  claim identical(self, Household {
    ..old self,
    ties: @ties,
    home_seen_on: @home_seen_on,
    latest_date: @latest_date,
  })

  claim if result {
    @is_tied(visit.device, counted.date)
  } else {
    identical(self, Household { ..old self, latest_date: @latest_date })
  }

  claim @has_reached(counted.date)
  claim @adds_nothing_after(old self, counted.date)
  claim if result { @has_come_home(counted) }

  // It ties this device for `tie_days`, and never shortens a tie, even if it arrives late.
  claim every device: DeviceId, date: Date {
    @is_tied(device, date)
      == ((old self).is_tied(device, date) or (result and @would_tie(counted, device, date)))
  }

  date = counted_date(visit.date, visit.today)
  @note_date(date)
  if not @is_at_home(visit) { return false }

  if visit.network == @home { @home_seen_on = max(@home_seen_on else date, date) }

  if @ties.get(visit.device) is some(tie) {
    is_late = time.days_between(tie.checked_in_on, date) < 0
    if not is_late {
      @ties[visit.device] = Tie { ..tie, home: visit.network, checked_in_on: date }
    }
  } else if @make_room(visit.member, date) {
    holder: MemberId? = if @policy.devices_per_member is none { none } else { visit.member }
    @ties[visit.device] = Tie { home: visit.network, checked_in_on: date, holder }
  } else {
    @clear_warnings(visit.device, date)
  }

  true
}

// Unties a device, such as one that has been sold, until it's tied again at a home.
pub fn Household.release_device(edit self, device: DeviceId) fails Rejection {
  claim succeeds == (old @ties).has(device)
  claim not @ties.has(device)
  claim every other: DeviceId {
    other == device or @ties.get(other) == (old @ties).get(other)
  }

  claim @has_same_warnings(old self)

  if not @ties.has(device) { fail Rejection.unknown_device }

  // If the household was saved without a latest date, this tie may be the only record of it.
  @latest_date = @latest_date else @newest_date_on_record()
  @release(device)
}

fn Household.release(edit self, device: DeviceId) {
  proved require @ties.has(device)

  // The warnings that this tie has cleared would otherwise come back.
  @clear_warnings(device, @ties[device].checked_in_on)
  @ties.retain((other, _) => other != device)
}
