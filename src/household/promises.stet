// The days of grace that viewers have been told of. A shorter grace period can't take those back,
// so they're kept apart from the warnings, which can be cleared while they last.
part of household

// The grace period that a `verify` answer counted its days left by.
data Promise { warned_on: Date, grace_days: Size }

// How many days after this date the promise lasts, which is negative if it has ended.
fn Promise.days_after(self, date: Date) -> Int { @grace_days - time.days_between(@warned_on, date) }

// How many days of grace follow this warning, for this person on this device.
fn Household.grace_period(self, person: MemberId, device: DeviceId, warned_on: Date) -> Int {
  promise = @promises.get(Addressee { person, device }) else return @policy.grace_days
  max(@policy.grace_days, promise.days_after(warned_on))
}

// Records that the viewer is being told of the grace period that follows this warning.
fn Household.promise_grace(edit self, visit: Visit, warned_on: Date) {
  viewer = Addressee { person: visit.member, device: visit.device }
  if @promises.get(viewer) is some(last) and last.days_after(warned_on) >= @policy.grace_days {
    return
  }

  @promises[viewer] = Promise { warned_on, grace_days: @policy.grace_days }
}
