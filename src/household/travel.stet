// Travel passes, and the days that are spent under them. Both outlast a membership, so leaving and
// rejoining doesn't refill an allowance.
part of household

// Both dates are included.
pub data Pass { from: Date, through: Date }

pub spec fn Household.holds_pass(self, member: MemberId, date: Date) -> Bool {
  @passes.get(member) is some(passes) and any pass in passes { pass.from <= date <= pass.through }
}

// A pass costs nothing by itself. Only the dates on which it's needed are spent.
pub fn Household.issue_pass(edit self, member: MemberId, pass: Pass) fails Rejection {
  claim succeeds
    == (@is_member(member)
      and 0 <= time.days_between(pass.from, pass.through) < @policy.max_pass_days)
  claim every other: MemberId, date: Date {
    @holds_pass(other, date)
      == ((old self).holds_pass(other, date)
        or (succeeds and other == member and pass.from <= date <= pass.through))
  }

  if not @is_member(member) { fail Rejection.not_a_member }

  days = time.days_between(pass.from, pass.through) + 1
  if days < 1 { fail Rejection.pass_ends_before_it_starts }
  if days > @policy.max_pass_days { fail Rejection.pass_too_long }

  @passes.get_or_insert(member, []).push(pass)
}

fn Household.has_pass(self, member: MemberId, date: Date) -> Bool {
  claim result == @holds_pass(member, date)

  passes = @passes.get(member) else return false

  // The newest pass is the likeliest one.
  passes.find_last_where(pass => pass.from <= date <= pass.through) is not none
}

pub fn Household.has_spent(self, member: MemberId, date: Date) -> Bool {
  @travel_dates.get((member, date.year)) is some(dates) and dates.has(date)
}

pub fn Household.travel_days_left(self, member: MemberId, year: Year) -> Int {
  claim 0 <= result <= @policy.travel_days_per_year
  claim if not @travel_dates.has((member, year)) { result == @policy.travel_days_per_year }

  @policy.travel_days_per_year - (@travel_dates.get((member, year))?.size else 0)
}

fn Household.may_travel(self, member: MemberId, date: Date) -> Bool {
  @has_spent(member, date) or (@travel_days_left(member, date.year) > 0 and @has_pass(member, date))
}

// Returns true if the date is paid for, whether by this call or by an earlier one.
fn Household.spend_travel_day(edit self, member: MemberId, date: Date) -> Bool {
  spec is_charged = result and not (old self).has_spent(member, date)

  claim identical(self, Household { ..old self, travel_dates: @travel_dates })
  claim result == (old self).may_travel(member, date)
  claim result or identical(self, old self)
  claim every other: MemberId, day: Date {
    @has_spent(other, day)
      == ((old self).has_spent(other, day) or (result and other == member and day == date))
  }

  claim every other: MemberId, year: Year {
    (old self).travel_days_left(other, year) - @travel_days_left(other, year)
      == if is_charged and other == member and year == date.year { 1 } else { 0 }
  }

  if not @may_travel(member, date) { return false }

  @travel_dates.get_or_insert((member, date.year), Set()).add(date)
  true
}
