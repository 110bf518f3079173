#!/bin/sh
# Adds the library to a new project, as a service would, and calls each of its modules from there.
set -eu
library=$(cd "$(dirname "$0")/../src" && pwd)

stet new service tool empty > /dev/null
cd service
stet add "$library" family/household

cat > src/main.stet <<'END'
import json
import time { Date }
import family/household { Household, Visit }
import family/household/answers { Answer }
import family/household/events { OneMember }
import family/household/names { MemberId }
import family/household/policy { Policy }
import family/household/rejections { Rejection }

fn main() {
  policy = Policy {
    tie_days: 30,
    grace_days: 7,
    max_members: 4,
    invitation_days: 14,
    travel_days_per_year: 30,
    max_pass_days: 14,
    days_between_moves: 90,
    devices_per_member: 1,
  }
  owner: MemberId = "ann"
  var plan = json.decode_saved<Household>(json.encode(Household(policy, owner, "elm")))

  date = Date { year: 2027, month: 1, day: 1 }
  answer: Answer = plan.watch(Visit { date, member: owner, device: "tv", network: "elm" })
  Console.print(json.encode(answer))

  plan.declare_move("fir", Date { ..date, year: 2072 }, today: date)
  Console.print(json.encode(plan.moved_on))

  plan.release_device("tv")
  Console.print("{plan.is_tied("tv", date)} {json.encode(plan.places())}")

  plan.set_grace_days(14)
  Console.print("{json.decode_saved<Household>(json.encode(plan)).policy.grace_days}")

  _ = plan.watch(Visit { date, member: owner, device: "tv", network: "inn" })
  plan.reset_warnings()
  Console.print("{plan.warned_on(owner, "tv") is none}")

  outcome = events.apply(edit plan, :remove_member(OneMember { member: owner }))
  Console.print("{outcome == :rejected(Rejection.owner_cannot_leave)}")
}
END

stet run src/main.stet > out
diff - out <<'END'
{"result":"allow","basis":"home","travel_days_left":30}
"2027-01-01"
false []
14
true
true
END
