// The simplest way to restore access.
part of household

// True if the household would accept these steps, and then admit the visit.
pub spec fn Household.is_way_back(self, visit: Visit, remedy: Remedy, then: Remedy?) -> Bool {
  has_days = @travel_days_left(visit.member, visit.date.year) > 0
  can_move = @may_move(visit.date) or @may_move_back(visit.network, visit.date)
  if @members.get(visit.member) is some(member) {
    second_step: Remedy? = if remedy == :release_device { :check_in_at_home } else { none }
    return then == second_step and visit.network != @home and match remedy {
      :get_second_home_approved => member.requested_home == visit.network
      :get_travel_pass => has_days
      :request_second_home => member.role == :child and not @has_two_homes(member)
      :declare_move => can_move
      :check_in_at_home => not @would_stay_untied(visit)
      :release_device => @would_stay_untied(visit)
      :accept_invitation | :ask_for_invitation | :get_own_plan => false
    }
  }

  if @is_full() { return remedy == :get_own_plan and then is none }

  is_invited = @obstacle_to_joining(visit.member, visit.date) is none
  can_join = if is_invited { remedy == :accept_invitation } else { remedy == :ask_for_invitation }
  can_join and match then {
    none => visit.network == @home
      or @is_tied(visit.device, visit.date)
      or @may_travel(visit.member, visit.date)
    some(:check_in_at_home) => true
    some(:get_travel_pass) => has_days
    some(:request_second_home) => remedy == :accept_invitation
      and @invitations.get(visit.member)?.role == :child
      and visit.network != @home
    some(:declare_move) => visit.network != @home and can_move
    some(_) => false
  }
}

// True unless the answer names a step that would replace a request which could be approved.
spec fn Household.spares_request(self, person: MemberId, answer: Answer) -> Bool {
  if answer is :verify(Warned { remedy, then, .. }) | :refuse(Refused { remedy, then, .. })
      and (remedy == :request_second_home or then == :request_second_home) {
    every network: Network { not @could_approve(person, network) }
  } else {
    true
  }
}

// Returns the simplest of the steps that would get this visit admitted.
fn Household.remedy(self, visit: Visit) -> Remedy {
  // A child isn't told to bring a device home until they have two different homes, or are waiting
  // for the second to be approved.
  claim if result is :check_in_at_home | :release_device
      and @members.get(visit.member)?.role == :child {
    (@second_home_of(visit.member) is some(other) and other != @home)
      or (@members[visit.member].requested_home is some(requested)
        and @could_approve(visit.member, requested))
  }

  if @members.get(visit.member) is some(member) { return @remedy_for(member, visit) }
  if @obstacle_to_joining(visit.member, visit.date) is none { return :accept_invitation }

  if @is_full() { :get_own_plan } else { :ask_for_invitation }
}

// The viewer is this member, or is about to be.
fn Household.remedy_for(self, member: Member, visit: Visit) -> Remedy {
  if member.requested_home == visit.network { return :get_second_home_approved }
  if @travel_days_left(visit.member, visit.date.year) > 0 { return :get_travel_pass }
  if member.role == :child and not @has_two_homes(member) and not @awaits_approval(member) {
    return :request_second_home
  }

  if member.role == :adult {
    if @may_move_back(visit.network, visit.date) { return :declare_move }
    if @seems_to_have_moved(visit.date) and @may_move(visit.date) { return :declare_move }
  }

  if @has_room_for(visit) { :check_in_at_home } else { :release_device }
}

// Returns the step that has to follow this remedy, or none if the remedy is enough.
fn Household.step_after(self, remedy: Remedy, visit: Visit) -> Remedy? {
  match remedy {
    :accept_invitation | :ask_for_invitation => @remedy_after_joining(visit)
    :release_device => :check_in_at_home
    else => none
  }
}

// Returns none if joining would be enough.
fn Household.remedy_after_joining(self, visit: Visit) -> Remedy? {
  if visit.network == @home or @is_tied(visit.device, visit.date) { return none }
  if @may_travel(visit.member, visit.date) { return none }

  if @obstacle_to_joining(visit.member, visit.date) is none {
    return @remedy_for(Member { role: @invitations[visit.member].role }, visit)
  }

  // Their role isn't known yet, so the step has to suit either one. Their places are all free.
  if @travel_days_left(visit.member, visit.date.year) > 0 {
    :get_travel_pass
  } else {
    :check_in_at_home
  }
}
