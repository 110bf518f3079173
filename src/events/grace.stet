// Which grace period is in force, in terms of a log's events and the policy that it starts with.
part of events

// The number that this event sets, unless the policy's limit on verified days rules it out.
spec fn new_grace_days(event: Event, policy: Policy) -> Int? {
  :set_grace_days(period) = event else return none
  if policy.verified_days_per_year is some(limit) and period.grace_days >= limit { return none }

  period.grace_days
}

// The number that was last set before `now`, or else the policy's.
spec fn grace_days_at(history: [Event], now: Int, policy: Policy) -> Int {
  if now <= 0 or now > history.size { return policy.grace_days }

  new_grace_days(history[now - 1], policy) else grace_days_at(history, now - 1, policy)
}

spec fn is_same_but_for_grace(first: Policy, second: Policy) -> Bool {
  Policy { ..first, grace_days: 0 } == Policy { ..second, grace_days: 0 }
}

// A change of grace period is accepted just if it's short enough, and touches only the policy.
// Nothing else touches that.
spec fn changes_only_grace(
  before: Household,
  event: Event,
  outcome: Outcome,
  after: Household,
) -> Bool {
  days = new_grace_days(event, before.policy)
  is_same_but_for_grace(before.policy, after.policy)
    and after.policy.grace_days == (days else before.policy.grace_days)
    and if event is :set_grace_days(_) {
      (outcome is :done) == (days is not none) and after.differs_only_in_policy(before)
    }
}
