# Notes

## Open questions
SPEC.md leaves these open. Each has the answer that the program gives today.

- **Does all viewing away from home spend travel days?** No. A device that checked in at home
  recently plays anywhere for free, so a commute costs nothing. Travel days are for other devices,
  such as a hotel's TV or a phone on a long trip, and are spent only under a travel pass.
- **What counts as being warned?** The first `verify` answer, which gives the days of grace that are
  left. The service has to show it to the viewer.
- **Is someone outside the household refused at once?** No. The rule about warnings has no
  exception, so a stranger or a removed member also gets `verify` until their grace period ends.
- **Whose home is a second home?** Only the child's for whom it was approved. Another member who
  watches there on an untied device is traveling. Days spent before the approval aren't given back.
- **Which time zone sets the date?** The service dates each event, and should use the main home's
  zone for all of them, so that devices in two zones agree on the date.

## Rules that must always hold
1. My device is never refused until I've been warned and my grace period has ended.
2. I spend at most one travel day on a date, however many devices I use.
3. At home, or at my approved second home, I can always watch, and it never spends a travel day.
4. I never spend a travel day without a pass for that date, or more days than a year's allowance.
5. Nobody who has never joined our household is allowed to watch.
6. If I do what an answer tells me to, I can watch again.
