// After a `verify` answer, the service checks who is watching, such as with a one-time code.
part of household

pub data Verification { date: Date, member: MemberId, device: DeviceId, today: Date? = none }

// What's kept of a verification. It has no `today`, so that a watch finds it whenever it arrived.
data Verified { date: Date, member: MemberId, device: DeviceId }

pub spec fn Household.has_verified(self, visit: Visit) -> Bool {
  @verifications.has(Verified { date: visit.date, member: visit.member, device: visit.device })
}

// Records that the viewer passed the service's check, which lets them watch on that device for
// that date. It doesn't extend the grace period. A removed member may use their grace period in
// this way too, but a stranger may not.
pub fn Household.record_verification(edit self, verification: Verification) fails Rejection {
  spec day = counted_date(verification.date, verification.today)

  // Verifying is open for the whole grace period to anyone who has ever joined.
  spec is_in_grace = (old self).warned_on(verification.member, verification.device) is some(date)
    and time.days_between(date, day) <= (old @policy).grace_days

  claim succeeds == (is_in_grace and (old self).has_ever_joined(verification.member))
  claim if succeeds { @has_reached(day) }
  claim @adds_nothing_after(old self, day)
  claim identical(self, Household {
    ..old self,
    verifications: @verifications,
    latest_date: @latest_date,
  })

  spec passed = Verified { date: day, member: verification.member, device: verification.device }

  claim every other: Verified {
    @verifications.has(other) == ((old @verifications).has(other) or (succeeds and other == passed))
  }

  Verification { member, device, .. } = verification
  date = counted_date(verification.date, verification.today)
  if not @has_ever_joined(member) { fail Rejection.not_a_member }

  warned_on = @warned_on(member, device) else fail Rejection.nothing_to_verify
  if @grace_days_left(warned_on, date) is none { fail Rejection.grace_has_ended }

  @note_date(date)
  @verifications.add(Verified { date, member, device })
}
