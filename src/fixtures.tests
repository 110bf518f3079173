// The family that the tests share. Ann owns the plan, and lives with her child Kit on
// the network "elm".
import time { Date }
import ./answers { Answer, Remedy }
import ./household { Household, Pass, Role, Visit }
import ./names { DeviceId, MemberId, Network }
import ./policy { Policy }

pub const usual_policy = Policy {
  tie_days: 30,
  grace_days: 7,
  max_members: 4,
  invitation_days: 14,
  travel_days_per_year: 30,
  max_pass_days: 14,
  days_between_moves: 90,
}

// Day 0 is 1 January 2027.
pub fn day(number: Int) -> Date {
  Date { year: 2027, month: 1, day: 1 }.plus_days(number) else panic("the day is in the calendar")
}

pub fn visit(on_day: Int, member: MemberId, device: DeviceId, network: Network) -> Visit {
  Visit { date: day(on_day), member, device, network }
}

pub fn pass(from: Int, through: Int) -> Pass { Pass { from: day(from), through: day(through) } }

pub fn family(policy: Policy = usual_policy) -> Household {
  var plan = Household(policy, "ann", "elm")
  join(edit plan, "kit", :child)
  plan
}

pub fn join(edit plan: Household, person: MemberId, role: Role) {
  plan.invite(person, role, day(0))
  plan.accept_invitation(person, day(0))
}

pub fn remedy_in(answer: Answer) -> Remedy? {
  match answer {
    :allow(_) => none
    :verify(warned) => warned.remedy
    :refuse(refused) => refused.remedy
  }
}
