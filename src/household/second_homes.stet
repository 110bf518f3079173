// A child may live in two homes. The family asks for the second, and the service approves it.
part of household

pub spec fn Household.second_home_of(self, person: MemberId) -> Network? {
  if @members.get(person) is some(member) { member.second_home } else { none }
}

spec fn Household.could_approve(self, child: MemberId, network: Network) -> Bool {
  @members.get(child) is some(member) and member.requested_home == network and network != @home
}

// A second home that the family has moved into doesn't count.
fn Household.has_two_homes(self, member: Member) -> Bool {
  member.second_home is some(other) and other != @home
}

// A request for what's now the main home doesn't count, since it can't be approved.
fn Household.awaits_approval(self, member: Member) -> Bool {
  member.requested_home is some(requested) and requested != @home
}

// A new request replaces the last one. An approved home stays in force while the request waits.
pub fn Household.request_second_home(edit self, child: MemberId, network: Network) fails Rejection {
  claim succeeds
    == ((old @members).get(child) is some(member)
      and member.role == :child
      and member.second_home != network
      and network != @home)
  claim if succeeds {
    @members.get(child) is some(member) and member.requested_home == network
  }

  edit member = @members.get(child) else fail Rejection.not_a_member
  if member.role != :child { fail Rejection.not_a_child }
  if network == @home or member.second_home == network { fail Rejection.already_a_home }

  member.requested_home = network
}

// This names the network, so that a request which changed during its review isn't approved unseen.
pub fn Household.approve_second_home(edit self, child: MemberId, network: Network) fails Rejection {
  claim succeeds == (old self).could_approve(child, network)
  claim every person: MemberId {
    if succeeds and person == child {
      @second_home_of(person) == network
    } else {
      @second_home_of(person) == (old self).second_home_of(person)
    }
  }

  edit member = @members.get(child) else fail Rejection.not_a_member
  if member.requested_home != network { fail Rejection.not_requested }
  if network == @home { fail Rejection.already_a_home }  // The family has moved there since.

  member.second_home = network
  member.requested_home = none
}

// Declines a request, or ends an approved home. Devices that are tied there keep their tie days.
pub fn Household.drop_second_home(edit self, child: MemberId, network: Network) fails Rejection {
  claim every person: MemberId {
    if person == child and (old self).second_home_of(child) == network {
      succeeds and @second_home_of(person) is none
    } else {
      @second_home_of(person) == (old self).second_home_of(person)
    }
  }

  edit member = @members.get(child) else fail Rejection.not_a_member
  if member.second_home == network {
    member.second_home = none
  } else if member.requested_home == network {
    member.requested_home = none
  } else {
    fail Rejection.not_requested
  }
}
