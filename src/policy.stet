pub module

import json { Json }

pub type AtLeastOne = Int where it >= 1

// The grace periods and limits that the service supplies.
pub data Policy {
  // How many days a device stays tied to a home, after the date on which it checked in there.
  tie_days: Size,

  // How many days of grace follow the date of a warning.
  grace_days: Size,

  // How many members a household may have, counting its owner.
  max_members: AtLeastOne,

  // How many days an invitation stays open, after the date on which it was sent.
  invitation_days: Size,

  // How many travel days each member may spend in a calendar year.
  travel_days_per_year: Size,

  // How many dates one travel pass may cover.
  max_pass_days: AtLeastOne,

  // How many days must pass from one declared move to the next.
  days_between_moves: Size,

  // On how many dates in a calendar year each person may verify, if there's a limit. It has to
  // cover one whole grace period, which includes the date of its warning.
  verified_days_per_year: Int? = none,

  // How many places each member has for devices, in all their homes together, if there's a limit.
  devices_per_member: AtLeastOne? = none,
}
  where if verified_days_per_year is some(limit) { limit > grace_days } else { true },
    "verified_days_per_year must be more than grace_days"

pub Policy is Json
