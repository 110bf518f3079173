// Under a limit on devices, each member has that many places. A device holds one for as long as it
// has a Tie, even one that has run out, so the ties are in the order that the places were taken.
part of household

pub data Place { device: DeviceId, member: MemberId, checked_in_on: Date }

pub Place is Json

// Returns every device that holds a place, tied or not, in the order that they took them. Returns
// none if there's no limit.
pub fn Household.places(self) -> List<Place>? {
  if @policy.devices_per_member is none { return none }

  @ties.map((device, tie) => Place {
    device,
    member: tie.holder else panic("under a limit, every tie has a holder"),
    checked_in_on: tie.checked_in_on,
  })
}

fn Household.has_free_place(self, person: MemberId) -> Bool {
  limit = @policy.devices_per_member else return true
  @ties.count((_, tie) => tie.holder == person) < limit
}

// Returns the device in this person's places that checked in longest ago, of those that aren't tied
// on this date. Among equals, it's the first to have taken its place.
fn Household.device_to_replace(self, person: MemberId, date: Date) -> DeviceId? {
  @devices_of(person)
    .filter(device => not @is_tied(device, date))
    .min_by(device => @ties[device].checked_in_on)
}

// Returns the devices in this person's places, tied or not.
pub fn Household.devices_of(self, person: MemberId) -> List<DeviceId> {
  @ties.filter_map((device, tie) => if tie.holder == person { device } else { none })
}

// True if checking in at one of the member's homes would leave the device tied.
fn Household.has_room_for(self, visit: Visit) -> Bool {
  @ties.has(visit.device)
    or @has_free_place(visit.member)
    or @device_to_replace(visit.member, visit.date) is not none
}

// Returns true if this person has a free place, or has now that a device has been released for it.
fn Household.make_room(edit self, person: MemberId, date: Date) -> Bool {
  if @has_free_place(person) { return true }

  replaced = @device_to_replace(person, date) else return false
  @release(replaced)
  true
}
