import json { Json }

// The grace periods and limits that the service supplies.
pub data Policy {
  // How many days a device stays tied to a home, after the date on which it checked in there.
  tie_days: Size,

  // How many days of grace follow the date of a warning.
  grace_days: Size,
}

pub Policy is Json
