# Notes

## Open questions
None.

## Rules that must always hold
1. My device is never refused until I've been warned, since any reset of warnings, and that
   warning's grace period has ended. Nor is it refused within days that I was told I had left on it.
2. I spend at most one travel day on a date, however many devices I use. I never spend one without a
   pass for that date, or more than a year's allowance.
3. At home, or at my approved second home, I can always watch, and it never spends a travel day.
4. Nobody who has never joined our household is allowed to watch.
5. If I do what an answer tells me to, I can watch again. That includes verifying, if I'm told that
   I have a verified day left.
6. When the service gives today's date, no device's wrong date puts off a refusal, shortens my grace
   period or keeps a device tied too long, and no date that's too far ahead blocks a later move.
7. Under a limit on verified days, nobody verifies on more dates in a year, however they leave,
   rejoin, travel or change devices. That limit is always more than the grace period.
8. Under a limit on devices, every tied device holds one member's place, and nobody has more places
   than the policy allows.
9. My device never loses a tie that's still running, unless it's released by name or the member
   whose place it holds is removed. Once released, it doesn't play as tied until it has been home.
10. Within the wait between moves, the only move accepted is one move back.
11. A child whose waiting request could be approved is never told to make another.

## Other rules
These are the ones that neither SPEC.md nor README.md gives.

**Names and dates**
- Ids and network labels can't be empty, and match only if they're spelled exactly alike. A home is
  one network label.
- The service picks the time zone. It should use one for all of a household's dates.
- Events take effect in the order that they arrive. A date says when its event happened, so a move
  can't be scheduled by dating it ahead. An acceptance that's dated before its invitation counts.
- A household that was saved without a latest date takes the newest date in its records, apart from
  its passes. That includes the check-in of a device that's then released by name.

**Members**
- An invitation doesn't count toward `max_members`. It replaces that person's last one, but is
  rejected if that one has a later date. Removing someone who's only invited withdraws it.

**Warnings and verifying**
- A member is warned about each device, so a new device id gets a new grace period, and the
  service's ids have to be stable. Anyone else is warned once, for all of their devices.
- A member's warning is cleared when the device checks in at a home, or plays for them on a travel
  day, unless a tie from that check-in would have ended, or that day fell, before the warning's
  date. It never just expires.
- Joining or leaving clears all of a person's warnings, but a withdrawn invitation isn't leaving.
- A check-in away from home warns nobody and spends nothing.
- Verifying needs a warning that stands. A removed member is warned anew at their next attempt,
  however much later that is, and may then verify. Someone who never joined can't.
- Without a limit on verified days, verifying has no end, since each new warning gives a new grace
  period. With one, `no_verified_days` is named only if no other rejection applies.
- Days that a viewer keeps on a device after the grace period is shortened last even if they're
  warned anew.

**Devices**
- A tie is the device's, so any member may use a device that another member checked in.
- After a move, or the end of a second home, devices that are tied there keep their tie days.
- A released device is tied on no date, and comes last in listings once it's tied again. Releasing
  one that has never been tied, or has been released since, is rejected as `unknown_device`.
- A place's `checked_in_on` counts only the visits since the device took that place.

**Travel and second homes**
- The allowance is for each member and calendar year. It doesn't carry over, and leaving and
  rejoining doesn't refill it. A pass can't be canceled, but costs nothing unless it's used.
- A child has at most one second home, and it's only theirs. Travel days that they spent there
  before its approval aren't given back.
- If the family moves into a child's second home, it stays approved, but the child counts as having
  none for as long as it's the main one. A waiting request for the main home can't be approved.

**Remedies**
- A member's remedy is the first of these that applies: get the waiting request for this network
  approved; get a travel pass, if days are left; request a second home, for a child who has none and
  no waiting request that could be approved; declare a move, for an adult, if it would be a move
  back, or if one is allowed and the main home has gone unused for more than `tie_days`; check the
  device in at home. If that would leave it untied on the attempt's date, a release comes first.
- Anyone else's is to accept their invitation, to ask for one, or if the household is full, to get
  their own plan. Where joining wouldn't be enough, the answer's `then` names the second step.
  It's the remedy that they'd get as a member. With no invitation their role isn't known, so it's
  then a pass or a check-in.
- A member's visit uses the main home even if it leaves the device untied. Until it's first used,
  the main home counts as unused since the date of the household's first watch, check-in or accepted
  dated change: the first to arrive, whoever's it is. An earlier save counts from its next one.
