// Under a limit on devices, each member has that many places. A device holds one for as long as it
// has a Tie, even one that has run out, so the ties are in the order that the places were taken.
part of household

pub data Place { device: DeviceId, member: MemberId, checked_in_on: Date }

pub Place is Json

// Returns every device that holds a place, tied or not, in the order that they took them. Returns
// none if there's no limit.
pub fn Household.places(self) -> List<Place>? {
  claim (result is none) == (@policy.devices_per_member is none)
  claim if result is some(places) {
    places.size == @ties.size and every place in places {
      @ties.get(place.device) is some(tie)
        and tie.holder == place.member
        and tie.checked_in_on == place.checked_in_on
    }
  }

  if @policy.devices_per_member is none { return none }

  @ties.map((device, tie) => Place {
    device,
    member: tie.holder else panic("under a limit, every tie has a holder"),
    checked_in_on: tie.checked_in_on,
  })
}

fn Household.has_free_place(self, person: MemberId) -> Bool {
  claim result == not @is_out_of_places(person)

  limit = @policy.devices_per_member else return true
  @ties.count((_, tie) => tie.holder == person) < limit
}

// Returns the device in this person's places that checked in longest ago, of those that aren't tied
// on this date. Among equals, it's the first to have taken its place.
fn Household.device_to_replace(self, person: MemberId, date: Date) -> DeviceId? {
  claim match result {
    some(device) => @is_first_to_go(device, person, date)
    none => @are_all_tied(person, date)
  }

  @devices_of(person)
    .filter(device => not @is_tied(device, date))
    .min_by(device => @ties[device].checked_in_on)
}

// Returns the devices in this person's places, tied or not.
pub fn Household.devices_of(self, person: MemberId) -> List<DeviceId> {
  claim every device: DeviceId { result.has(device) == @holds_place(device, person) }

  @ties.filter_map((device, tie) => if tie.holder == person { device } else { none })
}

// True if checking in at one of the member's homes would leave the device tied.
fn Household.has_room_for(self, visit: Visit) -> Bool {
  claim result == not @would_stay_untied(visit)

  @ties.has(visit.device)
    or @has_free_place(visit.member)
    or @device_to_replace(visit.member, visit.date) is not none
}

// Returns true if this person has a free place, or has now that a device has been released for it.
fn Household.make_room(edit self, person: MemberId, date: Date) -> Bool {
  claim every day: Date {
    if (old self).has_nothing_after(day) { @has_nothing_after(day) }
  }

  if @has_free_place(person) { return true }

  replaced = @device_to_replace(person, date) else return false
  @release(replaced)
  true
}

fn Household.release_places(edit self, person: MemberId) {
  claim identical(self, Household { ..old self, ties: @ties, warnings: @warnings })
  claim every device: DeviceId {
    @ties.get(device)
      == if (old self).holds_place(device, person) { none } else { (old @ties).get(device) }
  }

  claim @has_same_warnings(old self)
  claim every addressee, date in @warnings { (old @warnings).get(addressee) == date }

  held = @ties.filter((_, tie) => tie.holder == person)
  for device, _ in held {
    invariant identical(self, Household { ..old self, ties: @ties, warnings: @warnings })
    invariant every other: DeviceId {
      @ties.get(other)
        == if held.has(other) and not _rest.has(other) { none } else { (old @ties).get(other) }
    }

    invariant @has_same_warnings(old self)
    invariant every addressee, date in @warnings { (old @warnings).get(addressee) == date }

    @release(device)
  }
}

// The rest is for claims.

pub spec fn Household.holds_place(self, device: DeviceId, person: MemberId) -> Bool {
  @ties.get(device) is some(tie) and tie.holder == person
}

pub spec fn Household.is_out_of_places(self, person: MemberId) -> Bool {
  @policy.devices_per_member is some(limit)
    and @ties.values().count(tie => tie.holder == person) >= limit
}

spec fn Household.are_all_tied(self, person: MemberId, date: Date) -> Bool {
  every device, tie in @ties {
    if tie.holder == person { @is_tied(device, date) }
  }
}

pub spec fn Household.would_stay_untied(self, visit: Visit) -> Bool {
  not @ties.has(visit.device)
    and @is_out_of_places(visit.member)
    and @are_all_tied(visit.member, visit.date)
}

// True if this device's tie has run out, and nothing in this person's places checked in before it.
spec fn Household.is_first_to_go(self, device: DeviceId, person: MemberId, date: Date) -> Bool {
  @ties.get(device) is some(tie)
    and tie.holder == person
    and not @is_tied(device, date)
    and every _, other in @ties {
      if other.holder == person { tie.checked_in_on <= other.checked_in_on }
    }
}
