// Every verification that a log shows as accepted stays on the household's record, where
// `household.verifying_has_an_end` limits their dates.
part of events

spec fn has_on_record(plan: Household, event: Event, outcome: Outcome) -> Bool {
  :record_verification(passed) = event else return true
  outcome is not :done or plan.has_verified_on(passed.member, verified_on(passed))
}

spec fn keeps_verifications(
  before: Household,
  event: Event,
  outcome: Outcome,
  after: Household,
) -> Bool {
  has_on_record(after, event, outcome) and every person: MemberId, date: Date {
    if before.has_verified_on(person, date) { after.has_verified_on(person, date) }
  }
}
