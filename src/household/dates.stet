// The library has no clock, so the dates that it's given are all that it knows of the time.
part of household

// True once the household has seen this date, or a later one.
pub spec fn Household.has_reached(self, date: Date) -> Bool {
  @latest_date is some(latest) and time.days_between(date, latest) >= 0
}

// What the date must be by now, when an event with this date arrives. It's later for a late event.
fn Household.today(self, date: Date) -> Date {
  if @latest_date is some(latest) and time.days_between(date, latest) > 0 { latest } else { date }
}

fn Household.note_date(edit self, date: Date) { @latest_date = @today(date) }
