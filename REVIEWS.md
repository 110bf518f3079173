# Reviews

## 2027-01-08, at 092b37b
One small bug, in a remedy. `set_grace_days` itself gave no wrong answer. The inputs below use
demo/household.json, apart from the changes that they name.

### What I tried
- 1,500 random histories of 200 events, with late dates, odd ids, both limits and changes of grace
  period. I checked days told of, travel days and verified days from the output alone, and ran each
  again with a save and a read after every event.
- 300 saves from each of five earlier releases, carried on and compared with a replay of their logs.
  All opened. One differed, as it should, since 6a589c9 changed which date a verification counts as.
- Saving from another project: alone, in a map, a list and a tuple, and in a service's own type.
- Odd numbers for `grace_days` up to 2^56, the years 0 and 9999, byte-order marks, CRLF, bad UTF-8,
  repeated fields, input and saves cut short, and the command piped into itself.
- 18,000 passes, 20,000 releases and 200,000 changes of period. None took much over a second.

### Bug: a family that has never used its main home is never told to declare a move
This is a family that signed up with the wrong network, or moved before it first watched. With
`travel_days_per_year` set to 0, which stands for an allowance that's used up:

    {"event":"watch","date":"2027-01-01","member":"ann","device":"tv","network":"fir"}
    {"event":"watch","date":"2027-06-01","member":"ann","device":"tv","network":"fir"}

- **Right answer:** the second line's remedy is `declare_move`. NOTES.md gives that to an adult "if
  one is allowed and the main home has gone unused for more than `tie_days`". It has gone unused for
  at least 151 days, and a move to `fir` on that date is accepted and lets her watch.
- **The program:** refuses her with `"remedy":"check_in_at_home"`, a home that she may not have. Put
  one check-in at `elm` on 1 January first, and the remedy is `declare_move`.

### For the owner to decide
README.md or NOTES.md names each of these gaps, or the rule behind it. I saw each, worst first.

1. **Should support be able to take back a grace period?** Bo joins, support types 1400 for 14, and
   Bo watches away from home once, on 2027-03-01. Support then sets 14, removes Bo and sets 0. On
   2030-03-01 Bo still verifies and watches on that device, with 304 days left. No event ends it. In
   the same way, a shorter period doesn't reach a borrower's device until the days told of run out.
2. **Should a check-in from a slow clock count as today's?** With no travel days, Ann is refused on
   10 March and told `check_in_at_home`. She does, with `date` 1970-01-01 and the right `today`, and
   gets `at_home`. Away again, she's still refused. If that was the main home's first use, she's now
   told `declare_move`, though she was home that day.
3. **Should an early date get around the wait between moves?** Moves dated 1970, 1971 and 1972, all
   with `today` 2027-03-01, are all accepted, though `days_between_moves` is 90.
4. **Should a replay under a new limit keep days that were told of?** Support sets 30 days, and Ann
   is told 30 on 1 March. Replayed with `verified_days_per_year` 10, the change is rejected, and
   she's refused on 10 March. Replaying is the only way to give a household a new limit.
5. **Is README.md's line on `is_saved` enough?** Ann is told 7 days on 1 March, and the period is
   cut to 2. This release saves the household inside a service's type that lacks `is_saved = true`,
   and it reads back well. The service then adds that setting, as README.md says to. The same save
   now opens with no error, but her days are lost, and she's refused on 5 March.
6. **May an old save lose days that were told of?** Bo is told 7 days on 1 March and is removed, and
   the previous release saves the household. It's read, and the period is cut to 2. Bo is warned
   anew on 2 March and refused on 5 March.
7. **Should a warning expire?** Ann is warned once, on 2027-03-01. Her next use of that device is on
   2029-03-01, away from home, and she's refused with no chance to verify.
8. **Should a shorter period take back a date that's already verified?** Ann is warned on 1 March,
   and the period goes from 7 to 9. On 10 March she verifies without a new `verify` answer, and
   watches. It goes back to 7, and she's refused that same day, having used a verified day.

The two limits on releases that the last ticket settled behave as README.md says.

## 2027-01-08, again, at 49d54fa
One new bug, in giving a household a new limit. The code hasn't changed since the review above, so
its bug is still open. The inputs again use demo/household.json, and dates are in 2027.

### What I tried
- Replaying a log under a limit on devices, and with a wrong date mended, as README.md says to.
- Following a remedy, and then carrying on with what the family was doing before.
- 1,000 random histories of over 200 events, with `today` and with policies of zeros and ones. No
  answer changed when I sent each event twice in a row, put a stranger with a bad clock between
  events, or added a limit on devices that nobody reached. Shifting them four years changed only
  the dates.
- A pass over New Year, a leap day, and a move into a child's second home and out again.
- From another project: each way of reading a save, a save with its keys sorted, and a rollback.
  Sorting changes which device gives up its place among equals. The previous release refuses this
  one's save with an error.
- 403,000 events with 200,000 device ids took 7 seconds. Their 35 MB save read back the same in 1.
- Other spellings of dates, escaped names, half surrogates, a 70 MB line, and wrong arguments.

### Bug: giving a household a limit on devices can refuse someone who was never warned
The household has run with no limit, and this is its log. All three answers were `allow`.

    {"event":"watch","date":"2027-03-01","member":"ann","device":"tv","network":"elm"}
    {"event":"watch","date":"2027-03-01","member":"ann","device":"phone","network":"elm"}
    {"event":"watch","date":"2027-03-02","member":"ann","device":"phone","network":"inn"}

On 10 March the service gives it `"devices_per_member": 1` in the only way that README.md offers,
by replaying that log under the new policy. Ann then tries her phone:

    {"event":"watch","date":"2027-03-10","member":"ann","device":"phone","network":"inn"}

- **Right answer:** anything but `refuse`, such as `verify` with 7 days left. She has never been
  warned, and SPEC.md says "No device is refused before its member has been warned and the grace
  period has ended". So does rule 1 in NOTES.md.
- **The program:** refuses her with `"warned_on":"2027-03-02"`, and rejects her verification as
  `grace_has_ended`. On 2 March she was told `allow`. Only the replay says `verify` for that day,
  eight days too late to show it. Giving `today` with every event makes no difference.
- Mending a date by a replay does the same. Check the phone in at `elm` on 2072-01-01 with no
  `today`, watch at `inn` on 2 March, and mend the year to 2027. She's refused on 10 March.

This isn't question 4 above, where days that were told of are lost. Here nobody was told anything.
README.md says that the proofs follow one household from its creation, but not that this can happen.

### More for the owner to decide
I saw each, worst first. In 9 and 11, `travel_days_per_year` is 0, for an allowance that's used up.

9. **Should someone on a long trip be told to declare a move?** Ann is home on 1 January. At a hotel
   on 1 February her remedy is `declare_move`, and she follows it. Back at `elm`, her TV is warned
   on 3 February and refused on 11 February, with `check_in_at_home`, which now means the hotel. She
   can't move back until 2 May. Nothing undoes a move.
10. **Should an early date revive an invitation?** Zed is invited on 1 January, for 14 days. With
    `today` 2030-01-01, his acceptance is rejected as expired, but dated 1970-01-01 it makes him a
    member. In the same way, Bo joins on 1 March and is removed, and rejoins when his old `invite`
    and `accept_invitation` are delivered again with `today` 20 March.
11. **Should a remedy discard a waiting request for a second home?** Kit's request for `oak` is
    waiting. At a hotel, Kit is told `request_second_home`, and does. Approving `oak` is then
    rejected as `not_requested`. Neither README.md nor NOTES.md says that one replaces the other.
12. **Should a replay charge for days that were free?** Add to the bug's log a pass for 2 to 15
    March, and watches on the phone on both of those dates. They were free, as `tied_device`, and
    she had 30 travel days. After the replay she has 28.
13. **Does rule 8 hold for moves?** It says that with `today`, no wrong date blocks a move. After a
    move on 1 January, one dated 1970-01-01 with `today` 2029-01-01 is rejected as
    `moved_too_recently`. README.md allows that, so the two disagree.
