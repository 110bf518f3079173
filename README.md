# Family Plan Home Rules

A library that decides which devices still belong to a streaming household, and a small command
that drives it. It answers each attempt to watch with `allow`, `verify` or `refuse`, and names the
simplest way to restore access.

## How it decides
The first line that applies gives the answer. The first three are only for current members.

| The viewer | The answer |
|-|-|
| is at the main home, or at their approved second home | `allow`, and the device is tied to that home |
| is on a device that checked in at a home in the last `tie_days` | `allow` |
| has spent this date already, or has a pass for it and a travel day left | `allow`, for one travel day a date |
| hasn't been warned | `verify`. This is the warning, and the service has to show it |
| was warned at most `grace_days` ago | `verify`, or `allow` once they've verified on that device and date |
| was warned before that | `refuse` |

## The command
    stet build
    tmp/main demo/household.json demo/events.jsonl

The first file gives the owner, the home and the policy, whose fields src/policy.stet explains. The
second, or else standard input, has an event on each line. Each gets a line of output, and nothing
is saved between runs.

    $ echo '{"event":"watch","date":"2027-02-01","member":"ann","device":"tv","network":"hotel"}' |
        tmp/main demo/household.json
    {"result":"verify","reason":"away_from_home","remedy":"get_travel_pass","grace_days_left":7}

| `event` | Its other fields |
|-|-|
| `watch`, `check_in` | `date`, `member`, `device`, `network` |
| `record_verification` | `date`, `member`, `device` |
| `list_devices` | `date` |
| `invite` | `date`, `member`, `role` (`adult` or `child`) |
| `accept_invitation` | `date`, `member` |
| `remove_member` | `member` |
| `issue_pass` | `member`, `from`, `through` |
| `request_second_home`, `approve_second_home`, `drop_second_home` | `member`, `network` |
| `declare_move` | `date`, `network` |

A change that breaks a rule prints `{"result":"rejected","reason":…}`, and the run goes on. Malformed
input stops it with exit code 1, and a wrong argument or an unreadable file with 2.

## The library
Start at src/household.stet. From a file in src/:

    import time { Date }
    import ./answers { Answer }
    import ./household { Household, Visit }
    import ./policy { Policy }

    pub fn weekend_at_dads(policy: Policy, date: Date) -> Answer {
      var plan = Household(policy, "ann", "elm")
      plan.invite("kit", :child, date)
      plan.accept_invitation("kit", date)
      plan.request_second_home("kit", "oak")
      plan.approve_second_home("kit", "oak")
      plan.watch(Visit { date, member: "kit", device: "dads-tv", network: "oak" })
    }

It has no clock and does no I/O. Save a `Household` as JSON, or rebuild it from its log with
`events.replay`. The service signs people in, and decides who may make each change.

## What's proved
- In any history of events, whatever order its dates come in, nobody is refused unless they got a
  `verify` answer earlier, dated more than `grace_days` before.
- A member spends at most one travel day on a date, however many devices they use. They spend it
  only by watching under a pass for that date, and never spend more than the year's allowance.
- A member is always allowed at the main home and at their approved second home, and that spends
  nobody's travel days.
- Nobody who has never joined is allowed, and after the owner, the only way to join is to accept an
  unexpired invitation.
- A household keeps its owner and its limit on members, only a child has a second home, a move too
  soon after the last is rejected, and a rejected change does nothing.

## What's only tested
- That following a remedy restores access, on generated histories. Which remedy and reason are
  named is tested by examples.
- When a tie runs out, when a warning is cleared, that a member is warned about each device, and
  that a refusal does come once grace has ended. These are compared with a plain model.
- The limit on a pass's length, saving a household, and the command's input and output.

NOTES.md has the open questions and the smaller rules.
