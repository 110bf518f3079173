// The whole household moves to a new main home.
part of household

// Devices that are tied to the old home keep their tie days, so nobody is cut off while packing.
// During the wait between moves, the family can only undo the last one, and only once.
pub fn Household.declare_move(edit self, network: Network, date: Date, today: Date? = none)
    fails Rejection {
  spec day = counted_date(date, today)
  spec is_too_soon =
    old @moved_on is some(last) and time.days_between(last, day) < (old @policy).days_between_moves
  spec is_back = network == old @former_home and is_by(old @moved_on, day)

  claim if succeeds {
    identical(self, Household {
      ..old self,
      home: network,
      moved_on: day,
      former_home: if is_too_soon { none } else { old @home },
      home_seen_on: day,
      latest_date: @latest_date,
      first_date: @first_date,
    })
  }

  claim if succeeds { @has_reached(day) }
  claim @adds_nothing_after(old self, day)
  claim fails == (network == old @home or (is_too_soon and not is_back))

  if network == @home { fail Rejection.already_a_home }

  moved_on = counted_date(date, today)
  is_move_back = @may_move_back(network, moved_on)
  if not @may_move(moved_on) and not is_move_back { fail Rejection.moved_too_recently }

  @note_date(moved_on)
  @former_home = if is_move_back { none } else { @home }
  @home = network
  @moved_on = moved_on
  @home_seen_on = moved_on
}

fn Household.may_move(self, date: Date) -> Bool {
  last = @moved_on else return true
  time.days_between(last, date) >= @policy.days_between_moves
}

// True if a move to this network would undo the last one, during the wait that follows it.
fn Household.may_move_back(self, network: Network, date: Date) -> Bool {
  network == @former_home and @moved_on is some(last) and last <= date and not @may_move(date)
}

// True if the main home has gone unused for longer than a tie lasts. Until it's first used,
// that counts from the household's first event.
fn Household.seems_to_have_moved(self, date: Date) -> Bool {
  unused_since = @home_seen_on else @first_date else return false
  time.days_between(unused_since, date) > @policy.tie_days
}
