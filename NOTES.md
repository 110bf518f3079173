# Notes

## Open questions
SPEC.md leaves these open. Each has the answer that the program gives today.

- **Should a date far in the future be believed?** It is. With no clock, the library can't tell
  that one event is years ahead from the next being years late, and rule 1 needs it to suppose the
  second. So after one such event, even a stranger's, every new warning in that household is dated
  then, and leads to no refusal before then. If it's a check-in at home, that device plays anywhere
  until then. If it's a move, the family can't move again until then. The service should check its
  dates, and can mend a household by replaying its log without that event. A limit on how late an
  event can be would bound the cost.
- **Can an attempt to watch arrive late?** It can, and if it's still the household's newest event it
  looks on time. Its warning is then backdated, so the viewer can be told of 7 days left and be
  refused on their next attempt, against rule 1. The service avoids that by dating each `watch` on
  the day that it's answered. Otherwise each call would need today's date as well.
- **Should a late event be judged by the household as it was?** It's judged by the present members,
  homes and ties. So a late watch at a home that has since been left or dropped can spend a travel
  day, and a device that has checked in since counts as tied, also in a listing for a past date.
  The alternative needs a date on every change, and a history of them.
- **How many grace periods may one person have?** Any number, and verifying lets them watch in each.
  They get a new one by leaving or rejoining, by spending a travel day, or by using a new device id.
  So an owner who re-adds and removes friends once in each grace period lets any number of them
  watch anywhere all year, whatever `max_members` is. With 7 days of grace, 30 travel days cover 278
  dates. A yearly limit on verified days would end both.
- **Does all viewing away from home spend travel days?** No. A device that checked in at home
  recently plays anywhere for free, so a commute costs nothing. Travel days are for other devices,
  such as a hotel's TV or a phone on a long trip, and are spent only under a travel pass.
- **What counts as being warned?** The first `verify` answer, which gives the days of grace that are
  left. The service has to show it to the viewer.
- **Is someone outside the household refused at once?** No. The rule about warnings has no
  exception, so a stranger or a removed member also gets `verify` until their grace period ends.
- **Whose home is a second home?** Only the child's for whom it was approved. Another member who
  watches there on an untied device is traveling. Days spent before the approval aren't given back.
- **Which time zone sets the date?** The service dates each event, and should use the main home's
  zone for all of them, so that devices in two zones agree on the date.

## Rules that must always hold
1. My device is never refused until I've been warned and my grace period has ended.
2. I spend at most one travel day on a date, however many devices I use.
3. At home, or at my approved second home, I can always watch, and it never spends a travel day.
4. I never spend a travel day without a pass for that date, or more days than a year's allowance.
5. Nobody who has never joined our household is allowed to watch.
6. If I do what an answer tells me to, I can watch again.
7. If I'm told that I have some days left on a device, it isn't refused to me within them.

## Other rules
- A tie is the device's, so any member may use a device that another member checked in.
- A member is warned about each device. Anyone else is warned once, for all of their devices.
- A member's warning is cleared when the device checks in at a home, or plays for them on a travel
  day, unless that tie ended or that day fell before the warning's date. It never just expires.
- Joining or leaving clears all of a person's warnings. Withdrawing an invitation clears none.
- A check-in away from home warns nobody and spends nothing.
- A device with a new id gets a new grace period, so the service's ids have to be stable.
- A removed member is warned anew at their next attempt, however much later that is, and may verify
  and watch during that grace period. Someone who never joined can't verify.
- The allowance is for each member and calendar year. It doesn't carry over, and leaving and
  rejoining doesn't refill it. A pass can't be canceled, but costs nothing unless it's used.
- An invitation doesn't hold a place. Removing someone who's only invited withdraws the invitation.
- An invitation replaces that person's last one, but is rejected if that one has a later date.
- Each child has at most one second home, which ends with their membership.
- If the family moves into a child's second home, it stays approved, but the child counts as having
  none for as long as it's the main one. A waiting request for the main home can't be approved.
- After a move, or the end of a second home, devices that are tied there keep their tie days.
- A member's remedy is the first of these that applies: get the waiting request for this network
  approved; get a travel pass, if days are left; request a second home, for a child who has none;
  declare a move, for an adult, if one is allowed and the main home has gone unused for more than
  `tie_days`; check the device in at home.
- Anyone else's is to accept their invitation, to ask for one, or if the household is full, to get
  their own plan. Where joining wouldn't be enough, the answer's `then` names the second step.
  It's the remedy that they'd get as a member. With no invitation their role isn't known, so it's
  then a pass or a check-in.
- Events take effect in the order that they arrive. A date says when its event happened, so a move
  can't be scheduled by dating it ahead. An acceptance that's dated before its invitation counts.
- A warning is dated by the latest watch, check-in or accepted change in the household so far, so a
  late event doesn't backdate it. No answer gives more days left than `grace_days`.
- A household that was saved without a latest date takes the newest date in its records, apart from
  its passes.
- A household keeps the policy that it was created with.
- Ids and network labels can't be empty, and match only if they're spelled exactly alike. A home
  is one network label.
