// What earlier releases' saves lack, and what stands in for it.
//
// A save may lack               What stands in for it
// `promises` (version 1)        A promise for each of its warnings, which `upgraded` makes.
// a non-member's devices        One promise for all of them, which `promised_on_any_device` finds.
// a verification's promise      The verification, for its own date: `is_kept_by_verification`.
// `latest_date`                 The newest date in its records: `latest_known_date`.
// `first_date`                  The date of its next event, as in a new household.
// `former_home`                 Nothing, so its last move can't be undone.
// `verified_dates`, `holder`    Nothing is needed, since its policy doesn't have those limits.
//
// Only the first is filled in as a save is read. The others can last through later saves, so the
// rules call the functions below.
part of household

// Like `promised_days`, for the promise that `upgraded` makes of a non-member's warning. Every
// other promise names a device.
fn Household.promised_on_any_device(self, person: MemberId, date: Date) -> Int? {
  @promised_days(Addressee { person, device: none }, date)
}

// A verification that was saved without its promise still keeps its own date in grace.
fn Household.is_kept_by_verification(self, person: MemberId, device: DeviceId, date: Date) -> Bool {
  @verifications.has(Verified { date, member: person, device })
}

fn Household.latest_known_date(self) -> Date? { @latest_date else @newest_date_on_record() }

// Passes are left out, since they may be for the future.
fn Household.newest_date_on_record(self) -> Date? {
  claim every day: Date {
    if @has_nothing_after(day) { is_by(result, day) }
  }

  var dates = [@first_date, @moved_on, @home_seen_on].filter_map(date => date)
  dates.append(@invitations.map((_, invitation) => invitation.sent_on))
  dates.append(@ties.map((_, tie) => tie.checked_in_on))
  dates.append(@warnings.values())
  dates.append(@promises.map((_, promise) => promise.from))
  dates.append(@verifications.map(passed => passed.date))
  for _, spent in @travel_dates {
    invariant every day: Date {
      if @has_nothing_after(day) {
        every date in dates { date <= day }
      }
    }

    dates.append(spent.keys())
  }

  dates.max()
}

// Household as it was saved before a grace period could change.
type HouseholdV1 {
  policy: Policy,
  owner: MemberId,
  home: Network,
  moved_on: Date? = none,
  home_seen_on: Date? = none,
  members: Map<MemberId, Member>,
  former_members: Set<MemberId> = Set(),
  invitations: Map<MemberId, Invitation> = Map(),
  ties: Map<DeviceId, Tie> = Map(),
  passes: Map<MemberId, List<Pass>> = Map(),
  travel_dates: Map<(MemberId, Year), Set<Date>> = Map(),
  warnings: Map<Addressee, Date> = Map(),
  verifications: Set<Verified> = Set(),
  verified_dates: Map<(MemberId, Year), Set<Date>> = Map(),
  latest_date: Date? = none,
}
  claim @members.has(@owner) and @members.size <= @policy.max_members

  claim every passed in @verifications {
    @members.has(passed.member) or @former_members.has(passed.member)
  }

  claim every passed in @verifications {
    @policy.verified_days_per_year is none
      or (@verified_dates.get((passed.member, passed.date.year)) is some(dates)
        and dates.has(passed.date))
  }

  claim every _, dates in @verified_dates {
    @policy.verified_days_per_year is some(limit) and dates.size <= limit
  }

  claim every _, tie in @ties {
    match tie.holder {
      none => @policy.devices_per_member is none
      some(person) => @policy.devices_per_member is not none and @members.has(person)
    }
  }

  claim every person, _ in @members {
    if @policy.devices_per_member is some(limit) {
      @ties.values().count(tie => tie.holder == person) <= limit
    }
  }

  claim every _, member in @members {
    member.role == :child or (member.second_home is none and member.requested_home is none)
  }

  claim every _, dates in @travel_dates { dates.size <= @policy.travel_days_per_year }

pub HouseholdV1 is Json

// Each warning told of the whole grace period. A non-member's doesn't say on which devices, so its
// promise has no device either, and covers them all.
fn HouseholdV1.upgraded(take self) -> Household {
  claim every addressee, warned_on in @warnings {
    result.promises.get(addressee) == Promise { from: warned_on, days: @policy.grace_days }
  }

  var promises = Map<Addressee, Promise>()
  for addressee, warned_on in @warnings {
    promises[addressee] = Promise { from: warned_on, days: @policy.grace_days }
  }

  Household {
    policy: @policy,
    owner: @owner,
    home: @home,
    moved_on: @moved_on,
    home_seen_on: @home_seen_on,
    members: @members,
    former_members: @former_members,
    invitations: @invitations,
    ties: @ties,
    passes: @passes,
    travel_dates: @travel_dates,
    warnings: @warnings,
    promises,
    verifications: @verifications,
    verified_dates: @verified_dates,
    latest_date: @latest_date,
  }
}
