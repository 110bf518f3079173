// The family that the tests share. Ann owns the plan, and lives on the network "elm".
import time { Date }
import ./household { Household, Visit }
import ./names { DeviceId, MemberId, Network }
import ./policy { Policy }

pub const usual_policy = Policy { tie_days: 30, grace_days: 7 }

// Day 0 is 1 January 2027.
pub fn day(number: Int) -> Date {
  Date { year: 2027, month: 1, day: 1 }.plus_days(number) else panic("the day is in the calendar")
}

pub fn visit(on_day: Int, member: MemberId, device: DeviceId, network: Network) -> Visit {
  Visit { date: day(on_day), member, device, network }
}

pub fn family(policy: Policy = usual_policy) -> Household { Household(policy, "ann", "elm") }
