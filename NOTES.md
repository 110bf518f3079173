# Notes

## Open questions
None.

## Rules that must always hold
1. My device is never refused until I've been warned and my grace period has ended.
2. I spend at most one travel day on a date, however many devices I use.
3. At home, or at my approved second home, I can always watch, and it never spends a travel day.
4. I never spend a travel day without a pass for that date, or more days than a year's allowance.
5. Nobody who has never joined our household is allowed to watch.
6. If I do what an answer tells me to, I can watch again.
7. If I'm told that I have some days left on a device, it isn't refused to me within them.
8. When the service gives today's date, no device's wrong date puts off a refusal, shortens my grace
   period or keeps a device tied too long, and no date that's too far ahead blocks a later move.
9. Nobody verifies on more dates in a year than the policy allows, however they leave, rejoin,
   travel or change devices.
10. If I'm told that I have a verified day left, verifying lets me watch.
11. Under a limit on devices, every tied device holds one member's place, and nobody has more places
    than the policy allows.
12. My device never loses a tie that's still running, unless it's released by name or the member
    whose place it holds is removed.
13. After a device is released, it doesn't play as tied until it has been home again.
14. Changing the grace period never changes a tie, a place, or anyone's travel or verified days.
15. A household's limit on verified days, if it has one, is always more than its grace period.
16. After warnings are reset, nobody is refused until they've been warned again and that grace
    period has ended.
17. Within the wait between moves, the only move accepted is one move back.
18. A child whose waiting request could be approved is never told to make another.

## Other rules
- Given `today`, a watch or a verification counts as dated then. A check-in, invitation, acceptance
  or move that's dated after `today` counts as dated `today`, and may be any amount early.
- An event without `today` is believed, and so is a wrong `today`. Dates already recorded stay.
- The service picks the time zone. It should use one for all of a household's dates.
- A late event is judged by the present members, homes and ties. So a late watch at a home that has
  since been left can spend a travel day, and a device that has checked in since counts as tied.
- A tied device plays anywhere for free. Travel days are for other devices, under a pass.
- The first `verify` answer is the warning. A stranger or a removed member gets a grace period too.
- A second home is only its child's. Days spent before its approval aren't given back.
- If the policy has `verified_days_per_year`, which has to be more than `grace_days`, a person uses
  one verified day for each date on which a verification of theirs is accepted. Only a new calendar
  year refills them, and running out brings no refusal forward.
- Without that limit, verifying has no end: leaving, rejoining, spending a travel day or using a new
  device id each gives a new grace period.
- `no_verified_days` is named only if no other rejection applies.
- A tie is the device's, so any member may use a device that another member checked in.
- A released device is tied on no date, and comes last in listings once it's tied again. Releasing
  one that has never been tied, or has been released since, is rejected as `unknown_device`.
- If the policy has `devices_per_member`, a device is tied only while it holds a place, which it
  keeps when its tie runs out. At a home it keeps the place that it has, whoever's that is, or takes
  a free one of the member's, or takes over from the member's device that checked in longest ago, if
  that one's tie has run out. Among equals, the first to have taken its place goes.
- Otherwise it stays untied, and the answer says `"tied":false`. The visit still clears warnings,
  and counts as use of the main home.
- A place's `checked_in_on` counts only the visits since the device took that place.
- Removing a member releases the devices in their places. Without a limit it releases none.
- However a device is released, cleared warnings stay cleared, and the rest keep their dates.
- A member is warned about each device. Anyone else is warned once, for all of their devices.
- A member's warning is cleared when the device checks in at a home, or plays for them on a travel
  day, unless a tie from that check-in would have ended, or that day fell, before the warning's
  date. It never just expires.
- Joining or leaving clears all of a person's warnings. Withdrawing an invitation clears none.
- `reset_warnings` is always accepted, and its `today` is ignored. Until the next warning there's
  nothing to verify.
- A check-in away from home warns nobody and spends nothing.
- A device with a new id gets a new grace period, so the service's ids have to be stable.
- A removed member is warned anew at their next attempt, however much later that is, and may verify
  and watch during that grace period, within any limit. Someone who never joined can't verify.
- The allowance is for each member and calendar year. It doesn't carry over, and leaving and
  rejoining doesn't refill it. A pass can't be canceled, but costs nothing unless it's used.
- An invitation doesn't hold a place. Removing someone who's only invited withdraws the invitation.
- An invitation replaces that person's last one, but is rejected if that one has a later date.
- Each child has at most one second home, which ends with their membership.
- If the family moves into a child's second home, it stays approved, but the child counts as having
  none for as long as it's the main one. A waiting request for the main home can't be approved.
- After a move, or the end of a second home, devices that are tied there keep their tie days.
- A member's remedy is the first of these that applies: get the waiting request for this network
  approved; get a travel pass, if days are left; request a second home, for a child who has none and
  no waiting request that could be approved; declare a move, for an adult, if it would be a move
  back, or if one is allowed and the main home has gone unused for more than `tie_days`; check the
  device in at home. If that would leave it untied on the attempt's date, they are told to release a
  device first, and any in their own places will do.
- Until it's first used, the main home counts as unused since the date of the household's first
  watch, check-in or accepted dated change: the first to arrive, whoever's it is. An earlier save
  counts from its next one.
- Anyone else's is to accept their invitation, to ask for one, or if the household is full, to get
  their own plan. Where joining wouldn't be enough, the answer's `then` names the second step.
  It's the remedy that they'd get as a member. With no invitation their role isn't known, so it's
  then a pass or a check-in.
- Events take effect in the order that they arrive. A date says when its event happened, so a move
  can't be scheduled by dating it ahead. An acceptance that's dated before its invitation counts.
- A warning is dated by the latest watch, check-in or accepted change in the household so far, so a
  late event doesn't backdate it, and isn't told of more days than were left on the warning's date.
- `set_grace_days` gives members and non-members a new grace period, which counts from each standing
  warning's own date. It warns nobody and clears no warning, and its `today` is ignored. A number
  that isn't less than `verified_days_per_year` is rejected as `grace_too_long`.
- A longer period helps at once, even after a refusal. Its days can be taken back until a `verify`
  answer has told of them, or the viewer has verified for that date or a later one on that device.
- Days that are kept after a shortening are days of grace in every way: answers count down to the
  last of them, and verifying works. Only then does an answer give more days than `grace_days`. The
  viewer keeps them on that device even if they're warned anew.
- A household that was saved without a latest date takes the newest date in its records, apart from
  its passes. Releasing a device doesn't set that date back.
- Apart from its grace period, a household keeps the policy that it was created with, so it gets a
  new limit only when its log is replayed under a new policy. The log's events then count toward
  that limit, and its changes of grace period are judged by it.
- Ids and network labels can't be empty, and match only if they're spelled exactly alike. A home
  is one network label.
