// The whole household moves to a new main home.
part of household

// Devices that are tied to the old home keep their tie days, so nobody is cut off while packing.
pub fn Household.declare_move(edit self, network: Network, date: Date, today: Date? = none)
    fails Rejection {
  spec day = counted_date(date, today)

  claim if succeeds {
    identical(self, Household {
      ..old self,
      home: network,
      moved_on: day,
      home_seen_on: day,
      latest_date: @latest_date,
    })
  }

  claim if succeeds { @has_reached(day) }
  claim @adds_nothing_after(old self, day)

  spec is_too_soon =
    old @moved_on is some(last) and time.days_between(last, day) < (old @policy).days_between_moves

  claim fails == (network == old @home or is_too_soon)

  if network == @home { fail Rejection.already_a_home }

  moved_on = counted_date(date, today)
  if not @may_move(moved_on) { fail Rejection.moved_too_recently }

  @note_date(moved_on)
  @home = network
  @moved_on = moved_on
  @home_seen_on = moved_on
}

fn Household.may_move(self, date: Date) -> Bool {
  last = @moved_on else return true
  time.days_between(last, date) >= @policy.days_between_moves
}

// True if the main home has gone unused for longer than a tie lasts.
fn Household.seems_to_have_moved(self, date: Date) -> Bool {
  @home_seen_on is some(seen) and time.days_between(seen, date) > @policy.tie_days
}
