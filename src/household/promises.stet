// The days of grace that viewers have been told of or have verified for. A shorter grace period
// can't take those back, so they're kept apart from the warnings, which can be cleared meanwhile.
part of household

// The grace period that a `verify` answer counted its days left by. A verification's is that of a
// warning on its date, with no days after it.
data Promise { warned_on: Date, grace_days: Size }

// How many days after this date the viewer's promise lasts, which is negative if it has ended.
fn Household.promised_days(self, viewer: Addressee, date: Date) -> Int? {
  promise = try @promises.get(viewer)
  promise.grace_days - time.days_between(promise.warned_on, date)
}

// How many days of grace follow this warning, for this person on this device.
fn Household.grace_period(self, person: MemberId, device: DeviceId, warned_on: Date) -> Int {
  on_this_device = @promised_days(Addressee { person, device }, warned_on)
  on_any_device = @promised_days(Addressee { person, device: none }, warned_on)
  max(@policy.grace_days, max(on_this_device else 0, on_any_device else 0))
}

// Makes this person's grace on this device last for at least this many days after this date.
fn Household.promise_grace(edit self, person: MemberId, device: DeviceId, date: Date, days: Size) {
  viewer = Addressee { person, device }
  if @promised_days(viewer, date) is some(promised) and promised >= days { return }

  @promises[viewer] = Promise { warned_on: date, grace_days: days }
}

// The rest is for claims.

// True if this person has been promised that their grace on this device lasts for at least this
// many days after this date.
pub spec fn Household.has_promised(
  self,
  person: MemberId,
  device: DeviceId,
  date: Date,
  days: Int,
) -> Bool {
  lasts(@promises.get(Addressee { person, device }), date, days)
    or lasts(@promises.get(Addressee { person, device: none }), date, days)
}

spec fn lasts(promise: Promise?, date: Date, days: Int) -> Bool {
  promise is some(told) and time.days_between(told.warned_on, date) + days <= told.grace_days
}

// True if this date is within the warning's grace period as it is now, or as it was promised, or
// has been verified for.
spec fn Household.is_in_grace(
  self,
  person: MemberId,
  device: DeviceId,
  warned_on: Date,
  date: Date,
) -> Bool {
  time.days_between(warned_on, date) <= @policy.grace_days
    or @has_promised(person, device, date, 0)
    or @verifications.has(Verified { date, member: person, device })
}

// True if these days left run to the end of the warning's grace period, and go past it only as far
// as was promised. For a late attempt, they count from the warning's date.
spec fn Household.allows_days(self, visit: Visit, warned_on: Date, days_left: Int) -> Bool {
  period = max(time.days_between(warned_on, visit.date), 0) + days_left
  days_left >= 0
    and period >= @policy.grace_days
    and (period == @policy.grace_days
      or @has_promised(visit.member, visit.device, warned_on, period))
}

// What an answer does to the promises. It takes none back, and only a `verify` answer adds one: the
// present grace period, for that viewer on that device.
spec fn Household.has_promises_after(
  self,
  before: Household,
  visit: Visit,
  answer: Answer,
) -> Bool {
  every person: MemberId, device: DeviceId, date: Date, days: Int {
    @has_promised(person, device, date, days)
      == (before.has_promised(person, device, date, days)
        or (answer is :verify(_)
          and person == visit.member
          and device == visit.device
          and @warnings.get(@addressee(person, device)) is some(warned_on)
          and time.days_between(warned_on, date) + days <= @policy.grace_days))
  }
}
