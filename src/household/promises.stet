// The days of grace that viewers have been told of. A shorter grace period can't take those back,
// so they're kept apart from the warnings, which can be cleared while they last.
part of household

// The grace period that a `verify` answer counted its days left by.
data Promise { warned_on: Date, grace_days: Size }

// How many days after this date the viewer's promise lasts, which is negative if it has ended.
fn Household.promised_days(self, viewer: Addressee, date: Date) -> Int? {
  promise = try @promises.get(viewer)
  promise.grace_days - time.days_between(promise.warned_on, date)
}

// How many days of grace follow this warning, for this person on this device.
fn Household.grace_period(self, person: MemberId, device: DeviceId, warned_on: Date) -> Int {
  on_this_device = @promised_days(Addressee { person, device }, warned_on)
  on_any_device = @promised_days(Addressee { person, device: none }, warned_on)
  max(@policy.grace_days, max(on_this_device else 0, on_any_device else 0))
}

// Records that the viewer is being told of the grace period that follows this warning.
fn Household.promise_grace(edit self, visit: Visit, warned_on: Date) {
  viewer = Addressee { person: visit.member, device: visit.device }
  if @promised_days(viewer, warned_on) is some(days) and days >= @policy.grace_days { return }

  @promises[viewer] = Promise { warned_on, grace_days: @policy.grace_days }
}
