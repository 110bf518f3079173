// The library's main module: one household, and the rules for who may watch in it.
//
// It has no clock. Each call is judged by the date that it's given, and dates needn't come in
// order. A device's date may be wrong, so the service should also give `today`, its own date as it
// makes the call. A watch or a verification then counts as dated `today`, and no other date counts
// as later than that.
//
// A warning is never dated before an event that came ahead of it, so a late event can't start a
// grace period that the household knows is already partly over.

pub module

import json { Json }
import time { Date, Year }
import ./answers { Allowed, Answer, Basis, Reason, Refused, Remedy, Warned }
import ./names { DeviceId, MemberId, Network }
import ./policy { Policy }
import ./rejections { Rejection }

part household/dates
part household/grace
part household/members
part household/moves
part household/places
part household/remedies
part household/saved
part household/second_homes
part household/ties
part household/travel
part household/verification
part household/warnings
part household/watching

pub type Household {
  pub readonly policy: Policy,
  pub readonly owner: MemberId,
  pub readonly home: Network,
  pub readonly moved_on: Date? = none,
  pub readonly former_home: Network? = none,  // What the last move left, if that can be undone.
  home_seen_on: Date? = none,  // The latest check-in at the main home, or else the move there.
  pub readonly members: Map<MemberId, Member>,
  pub readonly former_members: Set<MemberId> = Set(),
  pub readonly invitations: Map<MemberId, Invitation> = Map(),
  pub readonly ties: Map<DeviceId, Tie> = Map(),
  pub readonly passes: Map<MemberId, List<Pass>> = Map(),
  pub readonly travel_dates: Map<(MemberId, Year), Set<Date>> = Map(),
  pub readonly warnings: Map<Addressee, Date> = Map(),
  promises: Map<Addressee, Promise> = Map(),
  verifications: Set<Verified> = Set(),
  verified_dates: Map<(MemberId, Year), Set<Date>> = Map(),  // Kept only if there's a limit.
  pub readonly latest_date: Date? = none,  // Of any watch, check-in or accepted change.
  first_date: Date? = none,  // Of the first of those to arrive.
}
  claim @members.has(@owner) and @members.size <= @policy.max_members

  // Only someone who has joined can have passed a verification.
  claim every passed in @verifications {
    @members.has(passed.member) or @former_members.has(passed.member)
  }

  // Under a limit, every verification uses a verified day, and nobody uses more than a year's.
  claim every passed in @verifications {
    @policy.verified_days_per_year is none
      or (@verified_dates.get((passed.member, passed.date.year)) is some(dates)
        and dates.has(passed.date))
  }

  claim every _, dates in @verified_dates {
    @policy.verified_days_per_year is some(limit) and dates.size <= limit
  }

  // Under a limit, every tied device holds one member's place, and nobody has too many.
  claim every _, tie in @ties {
    match tie.holder {
      none => @policy.devices_per_member is none
      some(person) => @policy.devices_per_member is not none and @members.has(person)
    }
  }

  claim every person, _ in @members {
    if @policy.devices_per_member is some(limit) {
      @ties.values().count(tie => tie.holder == person) <= limit
    }
  }

  // Only a child has a second home.
  claim every _, member in @members {
    member.role == :child or (member.second_home is none and member.requested_home is none)
  }

  // An approval lasts until it's replaced or dropped, or the child leaves. Nothing else gives one.
  claim every pub method except [approve_second_home, drop_second_home, remove_member] {
    every person: MemberId { @second_home_of(person) == (old self).second_home_of(person) }
  }

  // Only a move can make a child's two homes the same.
  claim every pub method except [declare_move] {
    every person: MemberId {
      if @second_home_of(person) == @home { (old self).second_home_of(person) == @home }
    }
  }

  // The only passes are those that were issued, and none is taken away.
  claim every pub method except [issue_pass] { identical(@passes, old @passes) }

  // Nobody spends more than a year's allowance, and only watching spends any of it.
  claim every _, dates in @travel_dates { dates.size <= @policy.travel_days_per_year }
  claim every pub method except [watch] { identical(@travel_dates, old @travel_dates) }

  // Only watching gives a warning. Nothing else brings back one that was cleared, and none outlasts
  // a person's joining or leaving.
  claim every pub method except [watch] {
    every addressee, date in @warnings { (old @warnings).get(addressee) == date }
  }

  claim every pub method except [watch] {
    every person: MemberId, device: DeviceId {
      if @warned_on(person, device) is some(date) {
        (old self).warned_on(person, device) == date
          and @is_member(person) == (old self).is_member(person)
      }
    }
  }

  // The latest date never goes back.
  claim every pub method {
    if old @latest_date is some(date) { @has_reached(date) }
  }

  // A call that has no date records none.
  claim every pub method except [
    watch,
    check_in,
    record_verification,
    invite,
    accept_invitation,
    declare_move,
  ] {
    every day: Date {
      if (old self).has_nothing_after(day) { @has_nothing_after(day) }
    }
  }

  // The owner is fixed. So is the policy, apart from a change of grace period.
  claim every pub method { @owner == old @owner }
  claim every pub method except [set_grace_days] { @policy == old @policy }

  // Only an answer or a verification promises days of grace, and nothing else takes any back.
  claim every pub method except [watch, record_verification] { identical(@promises, old @promises) }

  // Only a declared move changes the main home, the wait for the next one, or the way back.
  claim every pub method except [declare_move] {
    @home == old @home and @moved_on == old @moved_on and @former_home == old @former_home
  }

  // Only a visit ties a device, and nothing else but a release or a removal unties one.
  claim every pub method except [check_in, watch, release_device, remove_member] {
    identical(@ties, old @ties)
  }

  // Only the service says who passed a verification.
  claim every pub method except [record_verification] {
    identical(@verifications, old @verifications)
      and identical(@verified_dates, old @verified_dates)
  }

  // A rejected change does nothing.
  claim every pub method {
    if fails { identical(self, old self) }
  }

  // The only way in is to accept an invitation.
  claim every pub method except [accept_invitation] {
    every person: MemberId {
      (if @is_member(person) { (old self).is_member(person) })
        and (if @has_ever_joined(person) { (old self).has_ever_joined(person) })
    }
  }

  // The only invitations are those that were sent.
  claim every pub method except [invite] {
    every person, invitation in @invitations { (old @invitations).get(person) == invitation }
  }

  // Nothing cuts an invitation short, until it's accepted or withdrawn.
  claim every pub method except [accept_invitation, remove_member] {
    every person, invitation in old @invitations {
      @invitations.get(person) is some(now) and now.sent_on >= invitation.sent_on
    }
  }

  // The only way out is to be removed.
  claim every pub method except [remove_member] {
    every person, member in old @members {
      @members.get(person) is some(now) and now.role == member.role
    }
  }

// A service can save a household between calls. Reading one back checks the limits above.
// household/saved.stet says how an earlier release's save differs.
pub Household is Json {
  is_saved = true
  version = 2
  fn upgrade(take old: HouseholdV1) -> Household { old.upgraded() }
}

pub fn Household.new(policy: Policy, owner: MemberId, home: Network) -> Household {
  claim result.policy == policy and result.owner == owner and result.home == home
  claim every person: MemberId { result.is_member(person) == (person == owner) }
  claim every person: MemberId { result.second_home_of(person) is none }
  claim every day: Date { result.has_nothing_after(day) }
  claim result.former_members.is_empty()
    and result.invitations.is_empty()
    and result.ties.is_empty()
    and result.passes.is_empty()
    and result.travel_dates.is_empty()
    and result.warnings.is_empty()
    and result.promises.is_empty()
    and result.verifications.is_empty()
    and result.verified_dates.is_empty()

  var members = Map<MemberId, Member>()
  members[owner] = Member { role: :adult }
  Household { policy, owner, home, members }
}

// Someone used a device on a network. That person needn't be in the household.
pub data Visit {
  date: Date,
  member: MemberId,
  device: DeviceId,
  network: Network,
  today: Date? = none,
}
