// Households that were saved before a grace period could change, and so with no record of promises.
part of household

// Household as it was then.
type HouseholdV1 {
  policy: Policy,
  owner: MemberId,
  home: Network,
  moved_on: Date? = none,
  home_seen_on: Date? = none,
  members: Map<MemberId, Member>,
  former_members: Set<MemberId> = Set(),
  invitations: Map<MemberId, Invitation> = Map(),
  ties: Map<DeviceId, Tie> = Map(),
  passes: Map<MemberId, List<Pass>> = Map(),
  travel_dates: Map<(MemberId, Year), Set<Date>> = Map(),
  warnings: Map<Addressee, Date> = Map(),
  verifications: Set<Verified> = Set(),
  verified_dates: Map<(MemberId, Year), Set<Date>> = Map(),
  latest_date: Date? = none,
}
  claim @members.has(@owner) and @members.size <= @policy.max_members

  claim every passed in @verifications {
    @members.has(passed.member) or @former_members.has(passed.member)
  }

  claim every passed in @verifications {
    @policy.verified_days_per_year is none
      or (@verified_dates.get((passed.member, passed.date.year)) is some(dates)
        and dates.has(passed.date))
  }

  claim every _, dates in @verified_dates {
    @policy.verified_days_per_year is some(limit) and dates.size <= limit
  }

  claim every _, tie in @ties {
    match tie.holder {
      none => @policy.devices_per_member is none
      some(person) => @policy.devices_per_member is not none and @members.has(person)
    }
  }

  claim every person, _ in @members {
    if @policy.devices_per_member is some(limit) {
      @ties.values().count(tie => tie.holder == person) <= limit
    }
  }

  claim every _, member in @members {
    member.role == :child or (member.second_home is none and member.requested_home is none)
  }

  claim every _, dates in @travel_dates { dates.size <= @policy.travel_days_per_year }

pub HouseholdV1 is Json

// Each warning told of the whole grace period. A non-member's doesn't say on which devices, so its
// promise has no device either, and covers them all.
fn HouseholdV1.upgraded(take self) -> Household {
  claim every addressee, warned_on in @warnings {
    result.promises.get(addressee) == Promise { from: warned_on, days: @policy.grace_days }
  }

  var promises = Map<Addressee, Promise>()
  for addressee, warned_on in @warnings {
    promises[addressee] = Promise { from: warned_on, days: @policy.grace_days }
  }

  Household {
    policy: @policy,
    owner: @owner,
    home: @home,
    moved_on: @moved_on,
    home_seen_on: @home_seen_on,
    members: @members,
    former_members: @former_members,
    invitations: @invitations,
    ties: @ties,
    passes: @passes,
    travel_dates: @travel_dates,
    warnings: @warnings,
    promises,
    verifications: @verifications,
    verified_dates: @verified_dates,
    latest_date: @latest_date,
  }
}
