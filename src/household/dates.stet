// The library has no clock, so the dates that it's given are all that it knows of the time.
part of household

// The date that an event counts as. It may have happened before today, but not after.
internal fn counted_date(date: Date, today: Date?) -> Date {
  claim result == if today is some(limit) and date > limit { limit } else { date }

  min(date, today else date)
}

// An attempt to watch is being answered now, so it counts as today's.
internal fn Visit.as_watched(self) -> Visit {
  claim result.date == (@today else @date) and result.today is none
  claim result.member == @member and result.device == @device and result.network == @network

  Visit { ..self, date: @today else @date, today: none }
}

// True once the household has seen this date, or a later one.
pub spec fn Household.has_reached(self, date: Date) -> Bool {
  @latest_date is some(latest) and time.days_between(date, latest) >= 0
}

// True if a call that counts as dated `date` has recorded no later date.
spec fn Household.adds_nothing_after(self, before: Household, date: Date) -> Bool {
  every day: Date {
    if before.has_nothing_after(day) and date <= day { @has_nothing_after(day) }
  }
}

// True if the household has recorded no date after this day. Only a pass may be for a later one.
pub spec fn Household.has_nothing_after(self, day: Date) -> Bool {
  is_by(@latest_date, day)
    and is_by(@first_date, day)
    and is_by(@moved_on, day)
    and is_by(@home_seen_on, day)
    and (every _, invitation in @invitations { invitation.sent_on <= day })
    and (every _, tie in @ties { tie.checked_in_on <= day })
    and (every _, date in @warnings { date <= day })
    and (every _, promise in @promises { promise.from <= day })
    and (every passed in @verifications { passed.date <= day })
    and (every _, dates in @travel_dates {
      every date in dates { date <= day }
    })
    and (every _, dates in @verified_dates {
      every date in dates { date <= day }
    })
}

spec fn is_by(date: Date?, day: Date) -> Bool {
  if date is some(known) { known <= day } else { true }
}

// What the date must be by now, when an event with this date arrives. It's later for a late event.
fn Household.date_reached(self, date: Date) -> Date {
  claim every day: Date {
    if @has_nothing_after(day) and date <= day { result <= day }
  }

  latest = @latest_known_date() else return date
  max(latest, date)
}

fn Household.note_date(edit self, date: Date) {
  @latest_date = @date_reached(date)
  @first_date = @first_date else date
}
