// The library has no clock, so the dates that it's given are all that it knows of the time.
part of household

// True once the household has seen this date, or a later one.
pub spec fn Household.has_reached(self, date: Date) -> Bool {
  @latest_date is some(latest) and time.days_between(date, latest) >= 0
}

// What the date must be by now, when an event with this date arrives. It's later for a late event.
fn Household.today(self, date: Date) -> Date {
  latest = @latest_date else @newest_date_on_record() else return date
  if time.days_between(date, latest) > 0 { latest } else { date }
}

// Stands in for the latest date, in a household that was saved without one.
fn Household.newest_date_on_record(self) -> Date? {
  var dates = [@moved_on, @home_seen_on].filter_map(date => date)
  dates.append(@invitations.map((_, invitation) => invitation.sent_on))
  dates.append(@ties.map((_, tie) => tie.checked_in_on))
  dates.append(@warnings.values())
  dates.append(@verifications.map(passed => passed.date))
  for _, spent in @travel_dates { dates.append(spent.keys()) }

  dates.max()
}

fn Household.note_date(edit self, date: Date) { @latest_date = @today(date) }
