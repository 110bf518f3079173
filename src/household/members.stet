// Who is in the household, and how they join and leave.
part of household

pub type Role = adult | child

pub data Member { role: Role, second_home: Network? = none, requested_home: Network? = none }

pub data Invitation { role: Role, sent_on: Date }

pub fn Household.is_member(self, person: MemberId) -> Bool { @members.has(person) }

pub fn Household.has_ever_joined(self, person: MemberId) -> Bool {
  @is_member(person) or @former_members.has(person)
}

fn Household.is_full(self) -> Bool { @members.size >= @policy.max_members }

// An invitation replaces the person's last one, unless that's newer. It doesn't hold a place.
pub fn Household.invite(edit self, person: MemberId, role: Role, date: Date, today: Date? = none)
    fails Rejection {
  spec day = counted_date(date, today)
  spec is_late = (old @invitations).get(person) is some(last) and last.sent_on > day

  claim @adds_nothing_after(old self, day)
  claim fails == (@is_member(person) or @is_full() or is_late)
  claim if succeeds {
    @has_reached(day) and @invitations.get(person) == Invitation { role, sent_on: day }
  }

  claim every other: MemberId {
    other == person or @invitations.get(other) == (old @invitations).get(other)
  }

  if @is_member(person) { fail Rejection.already_a_member }
  if @is_full() { fail Rejection.household_full }

  sent_on = counted_date(date, today)
  if @invitations.get(person) is some(last) and last.sent_on > sent_on {
    fail Rejection.has_newer_invitation
  }

  @note_date(sent_on)
  @invitations[person] = Invitation { role, sent_on }
}

fn Household.obstacle_to_joining(self, person: MemberId, date: Date) -> Rejection? {
  if @is_member(person) { return :already_a_member }
  if @is_full() { return :household_full }

  invitation = @invitations.get(person) else return :no_invitation
  age = time.days_between(invitation.sent_on, date)
  if age > @policy.invitation_days { :invitation_expired } else { none }
}

pub fn Household.accept_invitation(edit self, person: MemberId, date: Date, today: Date? = none)
    fails Rejection {
  spec day = counted_date(date, today)

  // Only someone with an unexpired invitation joins, in the role that it gave, and it's used up.
  claim if succeeds {
    (old @invitations).get(person) is some(invitation)
      and time.days_between(invitation.sent_on, day) <= @policy.invitation_days
      and @members.get(person) == Member { role: invitation.role }
      and not @invitations.has(person)
  }

  claim every other: MemberId {
    @is_member(other) == ((old self).is_member(other) or (succeeds and other == person))
  }

  // An invitation is good for all of its days, while there's a place.
  claim if (old @invitations).get(person) is some(invitation)
      and time.days_between(invitation.sent_on, day) <= @policy.invitation_days
      and not (old self).is_member(person)
      and (old @members).size < @policy.max_members {
    succeeds
  }

  claim every other: MemberId {
    other == person or @invitations.get(other) == (old @invitations).get(other)
  }

  claim succeeds == ((old self).obstacle_to_joining(person, day) is none)
  claim @adds_nothing_after(old self, day)
  claim identical(@former_members, old @former_members)
  claim if succeeds { not (old self).is_member(person) and @has_reached(day) }

  accepted_on = counted_date(date, today)
  if @obstacle_to_joining(person, accepted_on) is some(rejection) { fail rejection }

  @note_date(accepted_on)
  invitation = @invitations.swap_remove(person) else panic("no invitation is an obstacle")
  @members[person] = Member { role: invitation.role }
  @clear_warnings_on_joining_or_leaving(person)
}

// Removes a member and releases the devices in their places, or withdraws an invitation.
pub fn Household.remove_member(edit self, person: MemberId) fails Rejection {
  claim if succeeds { not @is_member(person) and not @invitations.has(person) }
  claim every other: MemberId {
    other == person or @members.get(other) == (old @members).get(other)
  }

  claim every other: MemberId {
    other == person or @invitations.get(other) == (old @invitations).get(other)
  }

  claim every other: MemberId { @has_ever_joined(other) == (old self).has_ever_joined(other) }

  // It releases just the devices in their places, and leaves everyone else's warnings as they were.
  claim every device: DeviceId {
    @ties.get(device)
      == if succeeds and (old self).holds_place(device, person) {
        none
      } else {
        (old @ties).get(device)
      }
  }

  claim every other: MemberId, device: DeviceId {
    other == person or @warned_on(other, device) == (old self).warned_on(other, device)
  }

  if person == @owner { fail Rejection.owner_cannot_leave }
  if not @is_member(person) and not @invitations.has(person) { fail Rejection.not_a_member }

  if @policy.devices_per_member is not none { @release_places(person) }

  spec released = self
  prove released.has_same_warnings(old self)
  prove every day: Date {
    if (old self).has_nothing_after(day) { released.has_nothing_after(day) }
  }

  @invitations.swap_remove(person)
  if @members.swap_remove(person) is not none {
    @former_members.add(person)
    @clear_warnings_on_joining_or_leaving(person)
  }

  prove every other: MemberId, device: DeviceId {
    other == person or @warned_on(other, device) == released.warned_on(other, device)
  }
}
