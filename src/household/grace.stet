// How long a warned viewer has before they're refused. That's the policy's grace period, or longer
// if they were promised more before it was shortened. saved.stet has what stands in for the
// promises that an earlier release didn't record.
part of household

// Grace lasts for at least `days` after `from`. A `verify` answer promises the grace period from
// its warning's date, and a verification promises its own date, with no days after it. Promises are
// kept apart from warnings, since they outlast one that's cleared.
data Promise { from: Date, days: Size }

// Saves already have these names.
Promise is Json {
  from as "warned_on"
  days as "grace_days"
}

// Returns none once the grace period has ended. An attempt that's dated before the warning is
// late, so it isn't told of more days than the warning gave.
fn Household.grace_days_left(
  self,
  person: MemberId,
  device: DeviceId,
  warned_on: Date,
  date: Date,
) -> Int? {
  days_left = @grace_period(person, device, warned_on) - max(time.days_between(warned_on, date), 0)
  if days_left >= 0 { return days_left }

  if @is_kept_by_verification(person, device, date) { 0 } else { none }
}

// How many days of grace follow this warning, for this person on this device.
fn Household.grace_period(self, person: MemberId, device: DeviceId, warned_on: Date) -> Int {
  on_this_device = @promised_days(Addressee { person, device }, warned_on)
  on_any_device = @promised_on_any_device(person, warned_on)
  max(@policy.grace_days, max(on_this_device else 0, on_any_device else 0))
}

// How many days after this date the viewer's promise lasts, which is negative if it has ended.
fn Household.promised_days(self, viewer: Addressee, date: Date) -> Int? {
  promise = try @promises.get(viewer)
  promise.days - time.days_between(promise.from, date)
}

// Makes this person's grace on this device last for at least this many days after this date.
fn Household.promise_grace(edit self, person: MemberId, device: DeviceId, date: Date, days: Size) {
  viewer = Addressee { person, device }
  if @promised_days(viewer, date) is some(promised) and promised >= days { return }

  @promises[viewer] = Promise { from: date, days }
}

// Gives everyone a new grace period, which also counts from the warnings that already stand. A
// shorter one takes back no day that a viewer has been told of or has verified for on a device.
pub fn Household.set_grace_days(edit self, grace_days: Size) fails Rejection {
  // Policy's own check on its limit never has to stop the program.
  claim never panics
  claim fails == ((old @policy).verified_days_per_year is some(limit) and grace_days >= limit)

  // Nothing else changes: no tie, place, travel day, verified day, warning or promise.
  claim if succeeds {
    identical(self, Household { ..old self, policy: Policy { ..old @policy, grace_days } })
  }

  if @policy.verified_days_per_year is some(limit) and grace_days >= limit {
    fail Rejection.grace_too_long
  }

  @policy = Policy { ..@policy, grace_days }
}

// The rest is for claims.

pub spec fn Household.differs_only_in_policy(self, before: Household) -> Bool {
  identical(self, Household { ..before, policy: @policy })
}

// True if this person has been promised that their grace on this device lasts for at least this
// many days after this date.
pub spec fn Household.has_promised(
  self,
  person: MemberId,
  device: DeviceId,
  date: Date,
  days: Int,
) -> Bool {
  lasts(@promises.get(Addressee { person, device }), date, days)
    or lasts(@promises.get(Addressee { person, device: none }), date, days)
}

spec fn lasts(promise: Promise?, date: Date, days: Int) -> Bool {
  promise is some(told) and time.days_between(told.from, date) + days <= told.days
}

// True if this date is within the warning's grace period as it is now, or as it was promised, or
// has been verified for.
spec fn Household.is_in_grace(
  self,
  person: MemberId,
  device: DeviceId,
  warned_on: Date,
  date: Date,
) -> Bool {
  time.days_between(warned_on, date) <= @policy.grace_days
    or @has_promised(person, device, date, 0)
    or @verifications.has(Verified { date, member: person, device })
}

// True if these days left run to the end of the warning's grace period, and go past it only as far
// as was promised. For a late attempt, they count from the warning's date.
spec fn Household.allows_days(self, visit: Visit, warned_on: Date, days_left: Int) -> Bool {
  period = max(time.days_between(warned_on, visit.date), 0) + days_left
  days_left >= 0
    and period >= @policy.grace_days
    and (period == @policy.grace_days
      or @has_promised(visit.member, visit.device, warned_on, period))
}

// What an answer does to the promises. It takes none back, and only a `verify` answer adds one: the
// present grace period, for that viewer on that device.
spec fn Household.has_promises_after(
  self,
  before: Household,
  visit: Visit,
  answer: Answer,
) -> Bool {
  every person: MemberId, device: DeviceId, date: Date, days: Int {
    @has_promised(person, device, date, days)
      == (before.has_promised(person, device, date, days)
        or (answer is :verify(_)
          and person == visit.member
          and device == visit.device
          and @warnings.get(@addressee(person, device)) is some(warned_on)
          and time.days_between(warned_on, date) + days <= @policy.grace_days))
  }
}
