# Family Plan Home Rules

This is a library for a streaming service that wants to keep each plan to one household without
locking out real families. It keeps track of which devices have been home, and allows for travel,
for moving house and for children who live in two homes. It answers each attempt to watch with
`allow`, `verify` or `refuse`, and names the simplest way to restore access. A small command runs a
household through a list of events, so that you can try the rules without writing any code.

## Try it
In demo/household.json, Ann owns the plan and her home network is called `elm`. A device stays tied
to the home for 30 days after it's used there, and a warning gives 7 days of grace. Run this from
the project's top folder:

    stet build
    tmp/main demo/household.json <<'END'
    {"event":"watch","date":"2027-01-01","member":"ann","device":"phone","network":"elm"}
    {"event":"watch","date":"2027-01-20","member":"ann","device":"phone","network":"train"}
    {"event":"watch","date":"2027-02-01","member":"ann","device":"phone","network":"hotel"}
    {"event":"watch","date":"2027-02-09","member":"ann","device":"phone","network":"hotel"}
    {"event":"issue_pass","member":"ann","from":"2027-02-09","through":"2027-02-12"}
    {"event":"watch","date":"2027-02-09","member":"ann","device":"phone","network":"hotel"}
    END

The command prints one line for each event:

    {"result":"allow","basis":"home","travel_days_left":30}
    {"result":"allow","basis":"tied_device","travel_days_left":30}
    {"result":"verify","reason":"away_from_home","remedy":"get_travel_pass","grace_days_left":7}
    {"result":"refuse","reason":"away_from_home","remedy":"get_travel_pass","warned_on":"2027-02-01"}
    {"result":"done"}
    {"result":"allow","basis":"travel_day","travel_days_left":29}

Watching at home ties Ann's phone, so it also plays on the train. By February the tie has run out,
and she's warned. For the next 7 days she could still watch by verifying, which means passing a
check of the service's, such as a one-time code. After that she's refused. She follows the remedy
and gets a travel pass, and watching then costs her one of the year's travel days.

For a longer example, run `tmp/main demo/household.json demo/events.jsonl`.

## The command
The command's first file gives the owner, the home and the policy, whose fields src/policy.stet
explains. The second file, or else standard input, has an event on each line. Nothing is saved
between runs.

| `event` | Its other fields, besides the optional `today` |
|-|-|
| `watch`, `check_in` | `date`, `member`, `device`, `network` |
| `record_verification` | `date`, `member`, `device` |
| `list_devices` | `date` |
| `release_device` | `device` |
| `invite` | `date`, `member`, `role` (`adult` or `child`) |
| `accept_invitation` | `date`, `member` |
| `remove_member` | `member` |
| `issue_pass` | `member`, `from`, `through` |
| `request_second_home`, `approve_second_home`, `drop_second_home` | `member`, `network` |
| `declare_move` | `date`, `network` |
| `set_grace_days` | `grace_days` (a whole number from 0 up) |
| `reset_warnings` | none |

A change that breaks a rule prints `{"result":"rejected","reason":…}`, and the run goes on.
Malformed input stops it with exit code 1, and a wrong argument or an unreadable file with 2.

## The library
The library's main module is src/household.stet. To use it in another project, run
`stet add DIR family/household` there, where DIR is this project's src folder.

    import time { Date }
    import family/household { Household, Visit }
    import family/household/answers { Answer }
    import family/household/policy { Policy }

    pub fn weekend_at_dads(policy: Policy, date: Date, today: Date) -> Answer {
      var plan = Household(policy, "ann", "elm")
      plan.invite("kit", :child, date, today)
      plan.accept_invitation("kit", date, today)
      plan.request_second_home("kit", "oak")
      plan.approve_second_home("kit", "oak")
      plan.watch(Visit { date, member: "kit", device: "dads-tv", network: "oak", today })
    }

The library has no clock and does no I/O. The service signs people in, and decides who may make each
change, such as releasing a device or calling `set_grace_days` or `reset_warnings`. `check_in`
returns whether the member is at a home, so under a limit on devices, ask `is_tied` whether the
device got a place.

### Saving a household
Save a `Household` as JSON, or rebuild it from its log with `events.replay`.
- Read saves with `json.decode_saved`. Read that way, an earlier release refuses this one's saves,
  rather than dropping the fields that it doesn't know.
- A type of the service's own that holds a `Household` needs `is_saved = true` **from its first
  save**. Without that, an old household isn't upgraded as it's read. If it's added later, the saves
  made until then still open, but can lose days of grace that viewers were told of.
- Keep a save's keys in order, since that decides which device gives up its place among equals.

An earlier release's saves still open, and src/household/saved.stet lists what they lack. They have
three limits:
- A move that was saved before moves could be undone still can't be.
- A verification that an earlier release saved keeps grace for just its own date.
- A household that was saved before grace periods could change has only its standing warnings to
  show what was told. Those keep their whole period, on every device for a non-member. But a shorter
  period can cut into the days of a warning that was cleared before that save, unless the household
  is rebuilt from its log.

### Giving today's date
Devices have bad clocks, so **a service should give `today` with every event**. It's the service's
own date as it handles the event.
- A `watch` or a `record_verification` counts in every way as dated `today`, whatever its `date`.
- In `check_in`, `invite`, `accept_invitation` and `declare_move`, a `date` after `today` counts as
  `today`. An earlier one stands, and **may be any amount early**, since a slow clock looks like a
  late event. So a check-in can tie its device for too few days, or miss a place that has since come
  free. An acceptance can use an invitation that has since expired, and a move can be rejected as
  too soon or shorten the wait for the next.
- It does nothing else. A pass or a listing may still be for the future.

An event without `today` is believed, and so is a wrong `today`. One such date that's far ahead puts
off the household's new refusals until then, and can keep a device tied, take another's place, block
a move or get that attempt refused. One that's behind can backdate a warning. Dates already recorded
stay, so to mend a household, replay its log with the right ones, as follows.

### Replaying a log
Apart from its grace period, a household keeps the policy that it was created with. To give it a new
limit, on devices or on verified days, replay its log under the new policy. The log's events then
count toward that limit, and its changes of grace period are judged by it.

**Whenever a policy or an event was altered, end the log with `reset_warnings`.** A replay can't
know what was shown, so a watch that was allowed at the time can become a warning that nobody saw.
The event clears every standing warning, members' and non-members', so nobody is refused until
they've been warned again and that grace period has ended. Keep it in the log for later replays.

It changes nothing else, so days already told of stay. But such a replay can still change travel
days and days told of, since it counts both by its own answers: a watch that was free may now spend
a travel day, and a longer grace period that someone was told of may now be rejected.

## The rules
These are the main rules, and NOTES.md has the smaller ones.

### Who may watch
The first line that applies gives the answer. The first three are only for current members.

| The viewer | The answer |
|-|-|
| is at the main home, or at their approved second home | `allow`, and the device is tied to that home, if there's a place for it |
| is on a device that checked in at a home in the last `tie_days` | `allow` |
| has spent this date already, or has a pass for it and a travel day left | `allow`, for one travel day a date |
| hasn't been warned | `verify`. This is the warning, and the service has to show it |
| was warned at most `grace_days` ago, or is within days that they were told of or verified for | `verify`, or `allow` once they've verified on that device and date |
| is past both | `refuse` |

A late event is judged by its own date, but by the present members, homes and ties, so a late watch
at a home that has since been left can spend a travel day. A warning that a late event gives is
dated by the household's latest watch, check-in or accepted change.

The policy may have `verified_days_per_year`, which has to be more than `grace_days`. A person then
uses one verified day for each date on which they verify, and each `verify` answer ends with
`verified_days_left`: the limit, less the other dates that they've used in that calendar year, or 0
for someone who never joined. At 0, verifying is rejected as `no_verified_days`, but the answer
stays `verify` until the grace period ends, and its remedy still works.

### Moving, and moving back
`declare_move` changes the main home, and the next move then has to wait `days_between_moves`. But
during that wait the family can **move back** to the home that it left, unless that's dated before
the move. A move back starts the wait anew, and can't itself be undone within it. A return once the
wait is over is an ordinary move.

While a move back to the attempt's network would be accepted, an adult with no travel days left is
told `declare_move`, however lately the main home was used. So after a real move, an adult who only
visits the old home may be told that too. Following it can shut the family out of its new home for a
whole wait, so **a service should confirm a move back**.

### Second homes
The family requests a child's second home, and the service approves it. A child has one request at a
time, so **a new request replaces the last**. While one is waiting, the child isn't told
`request_second_home`, unless it's for what's now the main home.

### Changing the grace period
`set_grace_days` gives one household a new `grace_days`, for members and non-members alike. It
counts from the dates of the warnings that already stand, and changes nothing else. If the policy
has `verified_days_per_year`, a number that isn't less than that is rejected as `grace_too_long`.
- A longer period helps at once, even someone who has already been refused. Its extra days can be
  taken back until the viewer has been told of them or has verified for them.
- A shorter one applies at once too, but **takes back no day that a viewer has been told they have
  on a device**. If Ann was told on 1 March that her phone had 7 days left, and the period is then
  cut to 2, she can still verify on it through 8 March, and its answers count down to that date. Her
  other devices get 2 days.
- An accepted verification keeps that person's grace on that device through its date, just as days
  told of do.

### Releasing and limiting devices
`release_device` unties a device, such as one that has been sold, until it's tied again at a home.

The policy may have `devices_per_member`, which has to be at least 1. Each member then has that many
places, and a device is tied only while it holds one. It keeps its place when its tie runs out. When
a member checks in or watches at one of their homes, the first line that applies decides:

| If | The device |
|-|-|
| it holds anyone's place | has its tie renewed, and the place stays that person's |
| the member has a free place | takes it, and is tied |
| a device in their places isn't tied on that date | replaces the one that checked in longest ago, which is released |
| none of those | stays untied. The answer is still `allow` or `at_home`, but ends with `"tied":false` |

Of devices that checked in equally long ago, the first to have taken its place gives it up. Removing
a member releases the devices in their places, so without a limit it releases none.

Where bringing a device home would leave it untied, the remedy is `release_device`, and the answer's
`then`, its second step, is `check_in_at_home`. So that the family can choose a device, the answer
to `list_devices` ends with `places`. That lists each `device` that holds a place, tied or not, in
the order that they took them, with its `member` and its latest `checked_in_on`.

Releases and places have two limits:
- A release has no date, so a check-in that arrives after it ties the device again, whatever its
  date. The family then has to release the device again.
- An event without `today` is believed, even when it takes over a place. So a new device at home
  whose clock is far ahead can release one whose tie is really still running.

## What's proved
These hold of the library, for any history of events and whatever order its dates come in. An
event's date here is the one that it counts as (see "Giving today's date").

**Warnings and grace**
- Nobody is refused without a warning that still stands: an earlier `verify` answer that gave them
  at least the whole grace period of that time. For a member, it was about the same device.
- `reset_warnings` leaves no warning standing, and changes nothing else. So any later refusal needs
  a warning that was given since.
- A refusal is dated more than the present `grace_days` after its warning. A warning is never dated
  before a watch, check-in or accepted change that arrived ahead of it.
- Someone who's told that they have some days left isn't refused on that device within those days,
  however the grace period changes. Nor is someone whose verification was accepted, on that device
  on or before its date.
- A `verify` answer gives all the days that are left of the period, and more only if the viewer was
  told of them before or has verified for the last. For an attempt that's dated before its warning,
  they count from the warning.
- Once the period and any days told of or verified for are over, verifying no longer helps. While
  the warning stands, the answer is `refuse` unless a home, a tie or a travel day applies.
- A change of grace period is accepted just if it's less than any `verified_days_per_year`, so that
  limit is always the larger. It's then in force until the next. It changes no tie, place, travel
  day, verified day or warning, and nothing else in the policy.

**Getting back in**
- If the steps that an answer names are taken next, and dated that day, they're accepted and the
  same attempt is then allowed. This assumes that the family sends the invitation, and that the
  service issues the pass or approves the second home. `get_own_plan` means a new household. For
  `release_device`, any device in the member's places will do.
- A child whose waiting request could be approved is never told to make another.
- Someone who's asked to verify can do so straight away, and then watch, just if they're told that
  they have a verified day left. With no limit, anyone who has ever joined can. A verification
  counts only for the same viewer, device and date.
- Nobody has verifications accepted on more dates in a calendar year than `verified_days_per_year`.
  Only their first accepted verification on a date uses a day.

**Homes and travel**
- A member is always allowed at the main home and at their approved second home, and that spends
  nobody's travel days.
- Only a child has a second home. It counts from its approval until it's replaced or dropped or the
  child leaves, and at no other time.
- Only a move changes the main home or makes it the same as a second home.
- Within the wait between moves, a move is accepted just if it's back to the home that the last one
  left, isn't dated before that one, and doesn't undo a move back. It starts the wait anew.
- A member spends at most one travel day on a date, however many devices they use. They spend it
  only by watching under their own pass for that date, and never spend more than a year's allowance.
- A member's pass is accepted just if its length is within the policy's. It's never taken away, and
  lets them watch while they have a travel day to pay with.

**Devices**
- A device is tied only when a member checks in or watches on it at one of their homes. Until it's
  released, it then counts as tied through `tie_days` after that date, and on all earlier dates.
  `tied_devices` lists just those that are tied.
- A release by name is accepted just if the device has been tied and not released since.
- A released device doesn't play as tied until another check-in or watch at a home arrives, which
  may be dated before the release. A release brings back no warning, and changes none that stands.
- Under a limit, every tied device holds one current member's place, and nobody has more than
  `devices_per_member`. A visit at a home leaves a device untied just if it holds no place, and all
  of the member's are held by devices that are tied on that date. The visit still clears warnings.
- No device loses a tie that's still running on an event's date, unless it's released by name or the
  member whose place it holds is removed.
- A device whose tie has run out can also lose its place to one that the same member brings home.
  That happens only if they have no free place, and no device in their places checked in longer ago.

**Members**
- Nobody who has never joined is allowed.
- After the owner, the only way to join is to accept an invitation that hasn't expired by the
  acceptance's date. Until it's used or withdrawn, an invitation can be accepted on any of its days,
  if the household isn't full. The only way out is to be removed.
- A household keeps its owner and its limit on members. A rejected change does nothing.

**Wrong clocks**
- If every event has given `today`, the household holds no date after the latest `today`, apart from
  its passes. So no device is tied more than `tie_days` after that day, no move has to wait more
  than `days_between_moves` after it, and a warning that's given on that day is dated that day.

**Where the proofs stop**
- They can't show that a warning was seen, or that a date was the real one. Even with `today`, an
  early date can get around an invitation's expiry or the wait between moves, and a check-in from a
  slow clock may not restore access.
- They follow one household from its creation. They don't cover days that were told of before an
  earlier release saved it, or before its log was replayed with a policy or an event altered. Of a
  verification that an earlier release saved, they cover only its own date.
- A saved household is trusted to be what was saved, apart from the checks below.

## What's only tested
A plain model in src/model.tests works out every outcome of generated histories by itself, and those
histories reach every basis, reason, remedy and rejection. Only that model and the hand-written
tests check the following:
- Each step named is the simplest, in NOTES.md's order, and a member is given the right reason.
- The main home counts as unused for the right length of time, even if it has never been used.
- A warning isn't dated later than it should be or cleared too soon, and an answer's days left
  include all of those that were kept from a longer period.
- `events.apply`, which `replay` and the command use, hands each event to the right call and returns
  its answer. Many of the rules above are proved only of `Household`'s own methods.
- The right rejection is named, and a removal or the withdrawal of a request is accepted when it
  should be.
- `list_devices` is in order, its `places` leaves none out, and a check-in says `"tied":false` when
  it should.
- Among equals, the right device gives up its place, and only one does.

Saving a household, reading an earlier release's, dating the warnings of one that was saved, adding
the library to another project, and the command's input and output are also tested and not proved.

To check all of this, run `stet prove --thorough` and then `stet test --thorough --scripts`.

## What's checked as it runs
Ids, dates and the policy are checked as they're read. So is a saved household: that it has its
owner, keeps its limits on members, devices, travel days and verified days, gives only children
second homes, and has verifications only for people who have joined, each counted toward any limit.
